import json
import test_tabs { BrowserTab, css, open_tab, wait }
import ./browsing { open_by_typing, save_songbook }
import ./ear { Ear, heard, listen }
import ./samples { harbor }
import ./song { Song }
import ./songbook { Songbook }
import ./speaker { Speaker }

with test_tabs

test "the guitar holds the first chord that's typed" {
  tab = open_tab("/")
  expect tab.texts(css(".note")) == ["×", "C", "E", "G", "C", "E"]
  tab.type("Chords", "F#m D")
  expect tab.texts(css(".note")) == ["F♯", "C♯", "F♯", "A", "C♯", "F♯"]
  expect tab.name_of(css(".strings")) == "A guitar, holding 2 4 4 2 2 2"
}

test "README.md's first song goes as it says" with Speaker = Ear {} {
  tab = open_by_typing("Am F C G")
  tab.set_frame_rate(1)
  expect cards(tab) == ["Am: x 0 2 2 1 0", "F: x x 3 2 1 1", "C: x 3 2 0 1 0", "G: 3 2 0 0 0 3"]
  for key in ["down", "space", "down"] { tab.press(key) }
  expect heard() == "A2 E3 A3 C4 E4 F3 A3 C4 F4"

  // A bar at 90 lasts two and two thirds of a second.
  tab.press("p")
  listen(1s)
  for chord in ["F", "C", "G", "Am", "F"] {
    expect tab.texts(css("h2")) == [chord]
    listen(2660ms)
  }

  tab.press("p")
  expect tab.is_visible("Play")
}

// Frets 1 to 4 are at 176, 239, 298 and 353, and the strings are 34 apart from 90.
test "each finger is drawn on its string, before its fret" {
  tab = open_tab("/")
  tab.type("Chords", "F#m")
  for (finger, place) in [(1, "207px 90px"), (3, "326px 124px"), (4, "326px 158px")] {
    expect (tab.attribute(css(".finger.finger-{finger}"), "style") else "").contains(place)
  }

  expect tab.attribute(css(".finger.finger-1 rect"), "height") == "200"
  expect tab.attribute(css(".finger.finger-3 rect"), "height") == "30"
  expect tab.texts(css(".finger.lifted")) == ["2"]
}

fn caption(tab: BrowserTab) -> Text { tab.texts(css(".holding")).join("") }

test "Space steps through the chords and round again, once the typing is done" {
  tab = open_tab("/")
  tab.type("Chords", "Am C7 G")
  tab.press("space")
  expect caption(tab) == "Am A · C · E"
  tab.press("escape")
  for expected in ["C7 C · E · B♭ (without G)", "G G · B · D", "Am A · C · E"] {
    tab.press("space")
    expect caption(tab) == expected
  }

  tab.press("shift+space")
  expect tab.texts(css(".chord[aria-current]")) == ["G"]
}

test "a name that's unknown, and a chord with no shape, are marked" {
  tab = open_tab("/")
  tab.type("Chords", "H7 C13b9#9#11 C")
  expect tab.texts(css(".chord.silent")) == ["H7 Unknown chord", "C13b9#9#11 No shape"]
  expect caption(tab).contains("isn’t known") and tab.count(css(".finger.lifted")) == 4
  tab.click("Next chord")
  expect caption(tab).contains("No shape was found") and tab.count(css(".string.silent")) == 6
}

fn cards(tab: BrowserTab) -> List<Text> {
  List.filled_by(tab.count(css(".chord")), at => tab.name_of(css("li:nth-child({at + 1}) .chord")))
}

test "chords with dashes between them get the same cards and shapes as with spaces" {
  (dashed, spaced) = each(
    ("C--G--Am--F", "C G Am F"),
    ("C-G-Am-F-", "C G Am F"),
    ("C -- G", "C G"),
    ("--C---G--", "C G"),
    ("C-G-", "C G"),
  )
  tab = open_tab("/")
  tab.type("Chords", spaced)
  expected = cards(tab)
  tab.type("Chords", dashed)
  expect tab.texts(css(".chord strong")).join(" ") == spaced and cards(tab) == expected
}

test "a dash that's part of a name still means minor, or flat" {
  (text, expected) = each(
    ("C-7--F7", "C-7 C · E♭|F7 F · A ·"),
    ("C7(-9)--F", "C7(-9) C · E · B♭ · D♭ (without G)|F F · A ·"),
    ("C- F- G7", "C- C · E♭|F- F · A♭|G7 G · B ·"),
    ("Dm7 G7 C-", "Dm7 D · F ·|G7 G · B ·|C- C · E♭"),
    ("D-7-G7-C", "D-7 D · F ·|G7 G · B ·|C C · E ·"),
  )
  tab = open_tab("/")
  tab.type("Chords", text)
  tab.press("escape")
  beginnings = expected.split('|').list()
  expect tab.count(css(".chord")) == beginnings.size
  for beginning in beginnings {
    expect caption(tab).starts_with(beginning)
    tab.press("space")
  }
}

test "a change that's set off by a space is a name of its own, and a long dash isn't minor" {
  tab = open_by_typing("Am7 b5 C7 (b9, b13) C– F–")
  expect tab.texts(css(".chord strong")) == ["Am7", "b5", "C7", "(b9,", "b13)", "C", "F"]
  expect tab.texts(css(".chord.silent strong")) == ["(b9,"]
  captions = List.filled_by(7, _ => {
    shown = caption(tab)
    tab.press("space")
    shown
  })

  expect captions[1] == "b5 B · F♯" and captions[4] == "b13) B · D♯ · F♯ · A · G♯ (without C♯)"
  expect captions[5..] == ["C C · E · G", "F F · A · C"]
}

test "a name's brackets keep its spaces and signs from splitting it, even in a chain" {
  tab = open_by_typing("E7(9-)-A7(9+)-D C7(5-, 9-)--F Cm(7+ 9)")
  expect tab.texts(css(".chord strong")) == ["E7(9-)", "A7(9+)", "D", "C7(5-,9-)", "F", "Cm(7+9)"]
  expect tab.count(css(".chord.silent")) == 0
}

test "a chord with no shape gets advice, which includes barres only if they're off" {
  tab = open_by_typing("C13b9#9#11")
  advice = "a wider reach, another tuning or a simpler chord."
  expect caption(tab) == "C13b9#9#11 No shape was found, so it’s silent. Try {advice}"
  tab.click("Barres")
  expect caption(tab) == "C13b9#9#11 No shape was found, so it’s silent. Try barres, {advice}"
}

test "the place survives a song that shrinks, or is emptied" {
  tab = open_tab("/")
  tab.press("left")
  tab.type("Chords", "")
  expect tab.has_text(css(".cards"), "Type a few chords") and tab.is_disabled("Next chord")
  tab.press("escape")
  tab.press("space")
  tab.type("Chords", "D G A")
  expect tab.texts(css("h2")) == ["D"]
}

test "the browser's own audio takes plucks, plucks again and damping" {
  tab = open_tab("/")
  for key in ["down", "up", "space", "down"] { tab.press(key) }
  expect tab.texts(css("h2")) == ["G/B"]
}

test "a phone shows the current card and every finger, even far up the neck" {
  tab = open_tab("/")
  tab.resize(360, 740)
  for _ in 0..8 { tab.press_in("Raise the capo", "enter") }
  tab.press("left")
  expect not tab.overflows_horizontally(css("html"))
  for box in tab.bounding_boxes(css(".finger:not(.lifted), .chord[aria-current]")) {
    expect 0.0 <= box.x and box.x + box.width <= 360.0
  }
}

test "in a short window, a step doesn't scroll the guitar away" {
  tab = open_tab("/")
  tab.resize(800, 280)
  tab.scroll_by(css("h1"), 0.0, tab.bounding_box(css(".stage")).y)
  before = tab.bounding_box(css(".stage"))
  tab.press("space")
  expect before.y < 50.0 and tab.bounding_box(css(".stage")) == before
}

test "Enter starts another line, and Escape goes to the guitar" {
  tab = open_tab("/")
  tab.type("Chords", "C")
  for key in ["enter", "G", "escape", "space"] { tab.press(key) }
  expect tab.value("Chords") == "C\nG" and tab.texts(css("h2")) == ["G"]
}

test "Space follows Harbor's playing order, and each chord keeps its written shape" {
  tab = open_by_typing("Am F C G F G")
  plain = cards(tab)
  tab.type("Chords", harbor)
  tab.press("escape")
  expect cards(tab) == plain and tab.count(css(".chord.silent")) == 0
  for chord in [0, 1, 0, 1, 2, 3, 4, 5, 2, 3, 4, 5, 0, 1, 0, 1, 2, 3, 4, 5, 0, 1, 0] {
    held = tab.name_of(css(".strings")).replace("A guitar, holding ", "")
    expect "{tab.texts(css("h2"))[0]}: {held}" == plain[chord]
    expect tab.count(css("li:nth-child({chord + 1}) .chord[aria-current]")) == 1
    tab.press("space")
  }
}

test "a rest is silent, but only mistakes are marked" {
  tab = open_by_typing("C N.C. Xyz G")
  expect tab.texts(css(".chord.silent")) == ["Xyz Unknown chord"]
  tab.click("N.C.: Rest")
  expect caption(tab) == "N.C. A rest, with no chord." and tab.count(css("h2.silent")) == 0
  expect tab.count(css(".string.silent")) == 6
  tab.type("Chords", "/ C x10")
  expect cards(tab) == ["/: Unknown chord", "C: x 3 2 0 1 0", "x10: Unknown chord"]
}

test "however long the song, the guitar, the lyrics and Play fit a laptop's screen, or a phone's" {
  set_time_limit(120s)
  (width, height) = each((1280, 620), (1366, 650), (1536, 700), (360, 640))
  verse = "[A verse with a long name]\nAm F | C G x2\n{"> {"la ".repeat(30)}\n".repeat(5)}"
  tab = open_tab("/")
  tab.resize(width, height)
  save_songbook(tab, json.encode(Songbook { current: Song { text: verse.repeat(40) } }))
  tab.press("left")
  wait(2s)
  expect not tab.overflows_horizontally(css("html"))
  for box in tab.bounding_boxes(css("[aria-current]")) {
    expect 0.0 <= box.x and box.x + box.width <= F64(width)
  }

  // A phone may have to be scrolled to them.
  boxes = tab.bounding_boxes(css(".transport, .lyrics, .stage"))
  top = if width > 700 { 0.0 } else { boxes[0].y }
  expect boxes.size == 3
    and boxes.all(box => top <= box.y and box.y + box.height <= top + F64(height))
}

test "random use breaks nothing" {
  set_time_limit(120s)
  open_tab("/").run_random_steps(60)
}
