import test_tabs { BrowserTab, css, open_tab }
import ./browsing { choose_by_keys, link_to, open_by_link, save_songbook }
import ./ear { Ear, heard, listen, strikes }
import ./notes
import ./rhythm { Pattern, Rhythm }
import ./samples { harbor }
import ./song { Song }
import ./speaker { Speaker }

with test_tabs, Speaker = Ear {}

// The strings' shiver is slow to simulate, so there are few frames.
fn open_at_120(text: Str, pattern: Pattern = :folk) -> BrowserTab {
  tab = open_by_link(Song { text, rhythm: Rhythm { tempo: 120, pattern } })
  tab.set_frame_rate(1)
  tab
}

fn since_start(due: F64) -> F64 {
  :planned(start) = Speaker.pluck.calls[0].args.timing else panic("Play plucks first")
  ((due - start) * 1000.0).round() / 1000.0
}

// Each of Play's strokes, as its time and its notes, such as "0.5 C3 E3".
fn strokes() -> List<Text> {
  var played = List<Text>()
  for call in Speaker.pluck.calls {
    :planned(due) = call.args.timing else continue
    if call.args.strike.delay == 0.0 { played.push("{since_start(due)}") }
    played[played.size - 1] += " {notes.usual_name(call.args.pitch)}{notes.octave(call.args.pitch)}"
  }

  played
}

const c_down = "C3 E3 G3 C4 E4"
const c_up = "E4 C4 G3 E3 C3"
const g_down = "G2 B2 D3 G3 B3 G4"
const g_up = "G4 B3 G3 D3 B2 G2"

fn chord(tab: BrowserTab) -> Text { tab.texts(css("h2")).join("") }

test "Play strums Folk in time, and the guitar follows" {
  tab = open_at_120("| C G |")
  tab.click("Play")
  listen(1.9s)
  expect strokes() == [
    "0 {c_down}",
    "0.5 {c_down}",
    "0.75 {c_up}",
    "1 {g_down}",
    "1.25 {g_up}",
    "1.5 {g_down}",
    "1.75 {g_up}",
  ]

  expect tab.name_of(css(".strings")) == "A guitar, holding 3 2 0 0 0 3"
  expect tab.texts(css(".chord[aria-current]")) == ["G"] and tab.count(css(".blur")) == 6
}

test "P starts from the current step, and stops there with the strings ringing" {
  tab = open_at_120("| C G |")
  for key in ["space", "p"] { tab.press(key) }
  listen(1.1s)
  tab.press("p")
  damps = Speaker.damp.calls.size
  listen(5s)
  expect strokes() == ["0 {g_down}", "0.25 {g_up}", "0.5 {g_down}", "0.75 {g_up}", "1 {c_down}"]
  expect chord(tab) == "C" and tab.is_visible("Play") and Speaker.withdraw.calls.size == 1
  expect Speaker.damp.calls.size == damps
}

test "P is only a letter while she's typing, and nothing plays a song with no steps" {
  tab = open_at_120("C")
  tab.press_in("Chords", "p")
  expect tab.is_visible("Play")
  tab.type("Chords", "[Bridge]")
  for key in ["escape", "p"] { tab.press(key) }
  expect tab.is_disabled("Play") and heard() == ""
}

test "Picked goes round the sounding strings" {
  (text, expected) =
    each(("| C D |", "C3 E3 G3 C4 D3 A3 D4 F♯4 C3"), ("C", "C3 E3 G3 C4 E4 C3 E3 G3 C3"))
  tab = open_at_120(text, :picked)
  tab.press("p")
  listen(2.1s)
  names = expected.words().list()
  expect strokes() == List<Text>.filled_by(9, at => "{F64(at) / 4.0} {names[at]}")
}

test "a rest and an unknown name take their time in silence" {
  tab = open_at_120("C N.C. Xyz G", :beats)
  tab.press("p")
  listen(6.1s)
  expect strokes() == ["0 {c_down}", "0.5 {c_down}", "1 {c_down}", "1.5 {c_down}", "6 {g_down}"]
  expect Speaker.damp.calls.map(call => since_start(call.args.time)) == [2.0; 5]
}

test "Play visits Harbor's steps as Space does, and is back at 28" {
  set_time_limit(120s)
  tab = open_at_120(harbor, :beats)
  var by_space = List<Text>(), by_play = List<Text>()
  for _ in 0..=20 {
    by_space.push(tab.texts(css("h2, .prompt")).join(" "))
    tab.press("space")
  }

  for key in ["home", "p"] { tab.press(key) }
  listen(200ms)
  for _ in 0..=56 {
    shown = tab.texts(css("h2, .prompt")).join(" ")
    if by_play.last() != shown { by_play.push(shown) }
    listen(500ms)
  }

  expect by_play == by_space and strokes()[56] == "28 A2 E3 A3 C4 E4"
}

test "a step, a card or a section carries on from its start at once" {
  tab = open_at_120("[One]\nC\n[Two]\n| C G |")
  tab.press("p")
  listen(600ms)
  how = each("key", "card", "section", "same card")
  match how {
    "key" => tab.press("left")
    "card" => tab.press_in("G: 3 2 0 0 0 3", "enter")
    "section" => tab.press_in("Two", "enter")
    else => tab.press_in(css(".chord[aria-current]"), "enter")
  }

  listen(520ms)
  expect Speaker.withdraw.calls.size == 1
  expect strokes()[2..]
    == if how is "key" | "card" {
      ["0.6 {g_down}", "0.85 {g_up}", "1.1 {g_down}"][..]
    } else {
      ["0.6 {c_down}", "1.1 {c_down}"][..]
    }
}

test "the tempo and pattern change as it plays, and her own strums sound" {
  tab = open_at_120("C G", :beats)
  tab.press("p")
  listen(300ms)
  tab.type("Tempo", "60")
  for key in ["enter", "up"] { tab.press(key) }
  listen(800ms)
  tab.press_in("Picked", "enter")
  listen(2.5s)
  expect strokes() == ["0 {c_down}", "0.5 {c_down}", "1.5 E4", "2 C3", "2.5 E3", "3 G3", "3.5 G2"]

  expect Speaker.pluck.calls.count(call => call.args.timing is :by_hand) == 5
}

test "changing the text or the beats stops it, and so does opening or starting a song" {
  set_time_limit(120s)
  tab = open_at_120("C G")
  tab.press("p")
  listen(600ms)
  tab.press_in("4 beats", "enter")
  expect tab.is_visible("Stop")
  same = Song { text: "C G", rhythm: Rhythm { tempo: 120 } }
  match each(
    "letter",
    "same text",
    "beats",
    "Campfire",
    "New song",
    "link",
    "tab's text",
    "tab's beats",
  ) {
    "letter" => tab.press_in("Chords", "m")
    "same text" => {
      tab.press_in("Chords", "ctrl+a")
      tab.paste("Chords", "C G")
      expect tab.value("Chords") == "C G"
    }
    "beats" => tab.press_in("3 beats", "enter")
    "link" => tab.visit(link_to(same))
    "tab's text" => save_songbook(tab, `{"current":{"line":""}}`)
    "tab's beats" => save_songbook(tab, `{"current":{"line":"C G","rhythm":{"beats":3}}}`)
    item => choose_by_keys(tab, item)
  }

  listen(3s)
  expect strokes().size == 2 and Speaker.withdraw.calls.size == 1 and tab.is_visible("Play")
}

test "neither a reload nor a link starts it playing" {
  tab = open_at_120("C G")
  listen(1s)
  expect heard() == ""
  tab.press("p")
  tab.reload()
  listen(3s)
  expect heard() == c_down and tab.is_visible("Play")
}

test "a looped chorus takes a capo in its stride, keeps time, and stops at a letter" {
  set_time_limit(300s)
  tab = open_at_120(harbor)
  for label in ["Chorus ×2", "Loop section", "Play"] { tab.press_in(label, "enter") }
  listen(1140ms)
  tab.press_in("Raise the capo", "enter")
  listen(200ms)
  expect tab.name_of(css(".strings")) == "A guitar, holding x x 4 3 2 2"
  expect strokes()[3..] == ["1 {g_down}", "1.25 G4 D4 B3 G3"]
  var seen = List<Text>()
  for _ in 0..17 {
    if seen.last() != chord(tab) { seen.push(chord(tab)) }
    expect tab.texts(css(".section[aria-current]")) == ["Chorus ×2"]
    expect tab.texts(css(".prompt strong")) != ["Am"]
    listen(500ms)
  }

  expect seen.join(" ") == "G F G C G F G C G"
  tab.press_in("Chords", "a")
  plucks = strikes().size
  listen(1s)
  expect strikes().size == plucks and Speaker.withdraw.calls.size == 1
}

test "a loop takes the section that she steps into, and ends when she turns it off" {
  tab = open_at_120("[A]\nC\n[B]\nG\n[C]\nD", :picked)
  for label in ["Loop section", "Play"] { tab.press_in(label, "enter") }
  tab.press("space")
  listen(3900ms)
  expect chord(tab) == "G"
  tab.press_in("Loop section", "enter")
  listen(200ms)
  expect chord(tab) == "D"
}

test "a stroke that's already planned is planned again from a new shape" {
  tab = open_at_120("G", :beats)
  tab.press("p")
  listen(520ms)
  tab.press_in("Raise the capo", "enter")
  expect strokes() == ["0 {g_down}", "0.5 {g_down}", "0.5 G2 D3 G3 B3 D4 G4"]
  expect Speaker.withdraw.calls.size == 1
}

test "she can pin a chord that Play has gone on from, and it adds no stroke" {
  tab = open_at_120("| Am G |", :beats)
  for label in ["Play", "Other shapes"] { tab.press_in(label, "enter") }
  listen(1200ms)
  expect tab.texts(css("h2")) == ["G", "Shapes for Am"]
  expect tab.texts(css(".choice[aria-pressed=true]")) == ["x 0 2 2 1 0"]
  tab.press_in("5 7 7 5 5 5", "enter")
  listen(900ms)
  expect strokes().size == 5 and strokes()[4] == "2 A2 E3 A3 C4 E4 A4"
}

test "she can type a shape over several bars, and Play takes it up the next time round" {
  set_time_limit(120s)
  tab = open_at_120("| E7#9 A7 |", :picked)
  for label in ["Play", "Other shapes"] { tab.press_in(label, "enter") }
  for key in "x space 7 space 6 space 7 space 8 space x".words() {
    listen(500ms)
    tab.press(key)
  }

  expect tab.value("Your own shape") == "x 7 6 7 8 x"
  tab.press("enter")
  listen(1400ms)
  expect strokes()[24..] == ["6 E3", "6.25 A♭3", "6.5 D4", "6.75 G4"]
  expect strokes().size == strikes().size and tab.is_visible("Stop")
  for at, stroke in strokes() { expect stroke.starts_with("{F64(at) / 4.0} ") }
}

test "after a stall, the strokes that were missed are skipped" with Speaker = Ear { stall: 2.3 } {
  tab = open_at_120("C G Am", :beats)
  tab.press("p")
  listen(1900ms)
  expect strokes() == ["0 {c_down}", "0.5 {c_down}", "3.5 {g_down}", "4 A2 E3 A3 C4 E4"]
  expect chord(tab) == "Am"
}

test "slow output has each stroke in time, with its own bar's chord"
    with Speaker = Ear { buffer: each(0.08, 0.16) } {
  set_time_limit(120s)
  tab = open_at_120("C G Am F", :beats)
  tab.press("p")
  listen(15300ms)
  bars = [c_down, g_down, "A2 E3 A3 C4 E4", "F3 A3 C4 F4"]
  expect strokes() == List<Text>.filled_by(31, at => "{F64(at) / 2.0} {bars[at / 4 % 4]}")
}

test "on slow output, each stroke that's waiting is planned again from its own chord's new shape"
    with Speaker = Ear { buffer: 0.16 } {
  tab = open_at_120("| C / / G / / / / |")
  tab.press("p")
  while strokes().size < 3 { listen(20ms) }
  expect strokes() == ["0 {c_down}", "0.5 {c_down}", "0.75 {g_down}"]
  tab.press_in("Raise the capo", "enter")
  expect strokes()[3..] == ["0.5 C3 G3 C4 E4 G4", "0.75 G2 D3 G3 B3 D4 G4"]
  expect chord(tab) == "G" and Speaker.withdraw.calls.size == 1
}

test "on slow output the strings still shiver, though their next strokes are already planned"
    with Speaker = Ear { buffer: 0.16 } {
  set_time_limit(120s)
  tab = open_at_120("| {"E ".repeat(16)}|")
  tab.set_frame_rate(25)
  tab.press("p")
  var most = 0
  for _ in 0..20 {
    listen(40ms)
    most = max(most, tab.count(css(".blur")))
  }

  expect most == 6
}

test "even in a crowded bar at 240, each strum is over within its step" {
  tab = open_at_120("| {"E G ".repeat(8)}|", :beats)
  tab.type("Tempo", "240")
  for key in ["enter", "p"] { tab.press(key) }
  listen(980ms)
  expect strokes().size == 16 and strikes().all(strike => strike.delay < 1.0 / 32.0)
}

test "a tempo that's half typed is left alone as the chords go by" {
  tab = open_at_120("| C G |")
  tab.press("p")
  tab.type("Tempo", "1")
  listen(1100ms)
  for key in ["3", "2", "enter"] { tab.press(key) }

  // Asking for a box runs this in Chromium, whose field is the one that she types in.
  expect tab.value("Tempo") == "132" and tab.bounding_box("Stop").height > 0.0
}
