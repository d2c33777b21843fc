import test_tabs { BrowserTab, css, open_blank_tab, open_tab }
import ./browsing { copy_link, link_holding, open_by_typing, save_songbook, saved_songbook }
import ./ear { Ear, heard }
import ./speaker { Speaker }

with test_tabs, Speaker = Ear {}

test "a pinned shape is played, used for each of its chords, and followed by their neighbors" {
  tab = open_by_typing("Am Dm Am")
  tab.click("Other shapes")
  expect tab.texts(css(".choice[aria-pressed=true]")) == ["x 0 2 2 1 0"]
  tab.click("5 7 7 5 5 5")
  expect heard() == "A2 E3 A3 C4 E4 A4"
  expect tab.count("Am: 5 7 7 5 5 5") == 2 and tab.is_visible("Dm: x 5 7 7 6 5")
  expect tab.count(css(".pinned")) == 2

  tab.click("Other shapes")
  tab.click("Unpin")
  expect tab.is_visible("Dm: x x 0 2 3 1") and tab.count(css(".pinned")) == 0
}

test "a pin is set aside while it would break a rule" {
  tab = open_by_typing("Am")
  tab.click("Other shapes")
  tab.click("5 7 7 5 5 5")
  tab.click("Barres")
  expect tab.is_visible("Am: x 0 2 2 1 0") and tab.count(css(".pinned")) == 0
  tab.click("Barres")
  expect tab.is_visible("Am: 5 7 7 5 5 5")
}

test "a pin stays when a setting lets in easier shapes" {
  tab = open_by_typing("Cm7")
  for label in ["Barres", "Other shapes", "x 3 1 3 x 3", "Barres"] { tab.click(label) }
  expect tab.is_visible("Cm7: x 3 1 3 x 3") and tab.count(css(".pinned")) == 1
}

fn offered(tab: BrowserTab) -> List<Text> { tab.texts(css(".choice small")) }

fn chosen(tab: BrowserTab) -> List<Text> { tab.texts(css(".choice[aria-pressed=true] small")) }

test "a pin that isn't among the 24 comes first, but not while it's set aside" {
  tab = open_by_typing("E7#9")
  tab.click("Other shapes")
  easiest = offered(tab)
  song = `{"line":"E7#9","pins":{"E7#9":"x 7 6 7 8 x"}}`
  tab.visit(link_holding(song))
  expect easiest.size == 24 and offered(tab) == ["x 7 6 7 8 x"] + easiest
  expect chosen(tab) == ["x 7 6 7 8 x"]
  for label in ["Close", "Raise the capo", "Other shapes"] { tab.click(label) }
  expect not offered(tab).has("x 7 6 7 8 x") and tab.is_visible("Unpin")
}

test "the shapes don't come back by themselves, after another tab has emptied the song" {
  tab = open_by_typing("Am")
  other = open_tab("/")
  tab.click("Other shapes")
  other.type("Chords", "")
  tab.type("Chords", "G")
  expect tab.count(css("dialog")) == 0
}

test "the shapes stay open just as long as their chord does" {
  tab = open_by_typing("Am")
  tab.click("Other shapes")
  (text, by_link) = (each("", "H", "G", "C13b9#9#11", "Am G"), each(true, false))
  for shown in [text, "Am"] {
    song = "\{\"line\":\"{shown}\"}"
    if by_link {
      tab.visit(link_holding(song))
    } else {
      save_songbook(tab, "\{\"current\":{song}}")
    }

    expect tab.texts(css("dialog h2")).join("") == if text == "Am G" { "Shapes for Am" } else { "" }
  }
}

fn pin_own(tab: BrowserTab, text: Str) {
  tab.click("Other shapes")
  tab.type("Your own shape", text)
  tab.press("enter")
}

// The notes of one more downstroke.
fn downstroke(tab: BrowserTab) -> Text {
  before = heard().size
  tab.press("down")
  heard()[before..].trim()
}

test "a shape that she types is pinned, played, offered first, kept, shared and unpinned" {
  set_time_limit(120s)
  tab = open_by_typing("E7#9 A7 E7#9")
  tab.click("Other shapes")
  easiest = offered(tab)
  for key in ["x", "7", "6", "7", "8", "x", "enter"] { tab.press(key) }
  expect tab.count(css("dialog")) == 0 and heard() == "E3 A♭3 D4 G4"
  expect downstroke(tab) == "E3 A♭3 D4 G4"

  tab.reload()
  for showing in [tab, open_tab(copy_link(tab), browser: "friend")] {
    expect showing.count("E7#9: x 7 6 7 8 x") == 2 and showing.count(css(".pinned")) == 2
    showing.click("Other shapes")
    expect offered(showing) == ["x 7 6 7 8 x"] + easiest and chosen(showing) == ["x 7 6 7 8 x"]
  }

  tab.click("Unpin")
  expect tab.count("E7#9: 0 2 0 1 0 3") == 2 and tab.count(css(".pinned")) == 0
  tab.click("Other shapes")
  expect easiest.size == 24 and offered(tab) == easiest
}

test "one that was already offered keeps its place among the 24" {
  tab = open_by_typing("D")
  tab.click("Other shapes")
  easiest = offered(tab)
  tab.type("Your own shape", "10 12 12 11 10 10")
  tab.click("Pin")
  expect downstroke(tab) == "D3 A3 D4 F♯4 A4 D5"
  tab.click("Other shapes")
  expect easiest.size == 24 and offered(tab) == easiest and chosen(tab) == ["10 12 12 11 10 10"]
}

test "E7(9+) has the shape of E7(+9), and takes her x7678x" {
  tab = open_by_typing("E7(9+) E7(+9) Cm(7+) E7(9#) C7(5+, 9+)")
  expect tab.is_visible("E7(9+): 0 2 0 1 0 3") and tab.is_visible("E7(+9): 0 2 0 1 0 3")
  expect tab.texts(css(".chord.silent strong")) == ["Cm(7+)", "E7(9#)"]
  pin_own(tab, "x7678x")
  expect tab.is_visible("E7(9+): x 7 6 7 8 x") and downstroke(tab) == "E3 A♭3 D4 G4"
}

test "her frets are counted from the capo" {
  tab = open_by_typing("F#7#9")
  for _ in 0..2 { tab.click("Raise the capo") }
  pin_own(tab, " X 7 6 7 8 X ")
  expect tab.is_visible("F#7#9: x 7 6 7 8 x") and downstroke(tab) == "F♯3 B♭3 E4 A4"
}

test "they're played in her tuning" {
  tab = open_by_typing("G")
  for label in ["Tuning: Standard", "DADGAD"] { tab.click(label) }
  pin_own(tab, "5554xx")
  expect downstroke(tab) == "G2 D3 G3 B3"
}

test "what isn't six frets, or breaks a rule, changes nothing and gets a sentence" {
  set_time_limit(120s)
  tab = open_by_typing("E7#9")
  pin_own(tab, "x7678x")
  tab.click("Other shapes")
  (saved, before) = (saved_songbook(tab), heard())
  for (text, beginning) in [
    ("", "Type six frets"),
    ("x7678", "That’s only 5 frets"),
    ("x7678xx", "That’s 7 frets"),
    ("x 7 6 7 8 q", "“q” isn’t a fret"),
    ("x 7 6 7 8 -1", "“-” isn’t a fret"),
    ("x7677x", "String 2 would play F♯"),
    ("x76783", "That covers 6 frets"),
  ] {
    tab.type("Your own shape", text)
    expect tab.count(css("dialog [role=alert]")) == 0
    tab.press("enter")
    expect tab.texts(css("dialog [role=alert]"))[0].starts_with(beginning)
    expect tab.value("Your own shape") == text and chosen(tab) == ["x 7 6 7 8 x"]
    expect saved_songbook(tab) == saved and heard() == before
  }

  tab.type("Your own shape", "07678x")
  tab.press("enter")
  expect tab.is_visible("E7#9: 0 7 6 7 8 x") and downstroke(tab) == "E2 E3 A♭3 D4 G4"
}

test "keys in the field don't pluck, step or start Play" {
  tab = open_by_typing("C G")
  tab.click("Other shapes")
  for key in ["1", "space", "6", "p", "?", "down", "up", "left", "right", "home"] {
    tab.press_in("Your own shape", key)
  }

  expect heard() == "" and tab.texts(css("h2")) == ["C", "Shapes for C"]
  tab.press("escape")
  expect tab.is_visible("Play") and tab.count(css("dialog, .pinned")) == 0
}

test "on a phone the field fits, and waits for a tap" {
  tab = open_blank_tab()
  tab.add_touch_screen()
  tab.resize(360, 640)
  tab.visit("/")
  tab.tap("Other shapes")
  expect tab.is_focused(css(".choice:first-child"))
  tab.tap("Pin")
  for box in tab.bounding_boxes(css(".own > *")) {
    expect 0.0 <= box.x
      and box.x + box.width <= 360.0
      and 0.0 <= box.y
      and box.y + box.height <= 640.0
  }
}

test "on a laptop, Unpin is in sight below 25 shapes" {
  tab = open_by_typing("E7#9")
  tab.resize(1280, 620)
  pin_own(tab, "x7678x")
  tab.click("Other shapes")
  box = tab.bounding_box("Unpin")
  expect offered(tab).size == 25 and box.y + box.height <= 600.0
}
