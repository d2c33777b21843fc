import test_tabs { BrowserTab, css, open_tab, wait }
import ./browsing { open_by_typing }
import ./ear { Ear, damped, heard, strikes }

with test_tabs, Speaker = Ear {}

// Drags over the sound hole in ten moves, with a pause before each.
fn stroke(tab: BrowserTab, from: F64, to: F64, pause: Duration = 10ms) {
  tab.point_at(css(".strings"), 1030.0, from)
  tab.pointer_down()
  for move in 1..=10 {
    wait(pause)
    tab.point_at(css(".strings"), 1030.0, from + (to - from) * F64(move) / 10.0)
  }

  tab.pointer_up()
}

test "a downstroke begins in the bass, an upstroke ends there, and both skip muted strings" {
  tab = open_by_typing("D")
  stroke(tab, 50.0, 300.0)
  stroke(tab, 300.0, 50.0)
  expect heard() == "D3 A3 D4 F♯4 F♯4 D4 A3 D3"
  expect strikes()[3].attack.direction == :down and strikes()[4].attack.direction == :up
}

test "a faster stroke is harder" {
  set_time_limit(120s)
  tab = open_by_typing("D")
  stroke(tab, 50.0, 300.0, pause: 80ms)
  stroke(tab, 50.0, 300.0, pause: 8ms)
  expect strikes()[0].attack.force < 0.2 and strikes()[4].attack.force > 0.8
}

test "a click plucks one string, and takes the keys from the chord field" {
  tab = open_tab("/")
  tab.type("Chords", "Am G")
  tab.point_at(css(".strings"), 500.0, 220.0)
  tab.pointer_down()
  tab.pointer_up()
  tab.point_at(css(".strings"), 500.0, 60.0)
  expect heard() == "C4"
  tab.press("space")
  expect tab.texts(css("h2")) == ["G"]
}

test "a right click plucks nothing" {
  tab = open_by_typing("Em")
  tab.right_click(css(".strings"))
  expect heard() == ""
}

test "two fingers pluck separately, and an interrupted touch plucks nothing" {
  tab = open_by_typing("Em")
  tab.finger_down(css(".strings"), 900.0, 90.0, finger: 1)
  tab.finger_down(css(".strings"), 1000.0, 280.0, finger: 2)
  tab.finger_move(css(".strings"), 1000.0, 210.0, finger: 2)
  tab.finger_up(finger: 1)
  tab.finger_up(finger: 2)
  tab.finger_down(css(".strings"), 900.0, 158.0)
  tab.cancel_touch()
  expect heard() == "E4 B3 E2"
}

test "the arrow keys strum" {
  tab = open_by_typing("Am Dm")
  for key in ["down", "space", "up"] { tab.press(key) }
  expect heard() == "A2 E3 A3 C4 E4 F4 D4 A3 D3"
}

test "a change of chord stops the strings whose notes change" {
  tab = open_by_typing("C Am")
  for key in ["down", "space"] { tab.press(key) }
  expect damped() == [1, 3]
}

test "a chord with no shape stops every string, and can't be played" {
  tab = open_by_typing("E {each("C13b9#9#11", "H")}")
  for key in ["down", "space", "down"] { tab.press(key) }
  stroke(tab, 50.0, 300.0)
  expect heard() == "E2 B2 E3 A♭3 B3 E4"
  expect damped() == [0, 1, 2, 3, 4, 5]
}

test "so does deleting the chord" {
  tab = open_by_typing("D")
  tab.press("down")
  tab.type("Chords", "")
  expect damped() == [2, 3, 4, 5]
}

fn wire(tab: BrowserTab, string: Int) -> Text {
  tab.attribute(css(".string:nth-child({string + 1}) .wire"), "d") else panic("a wire has a path")
}

test "a struck string shivers from its fret to the bridge, and comes to rest" {
  tab = open_by_typing("C")
  at_rest = wire(tab, 1)
  expect tab.is_visible("Drag across the strings to strum")
  tab.press("down")
  wait(200ms)
  expect tab.count(css(".blur")) == 5 and not tab.is_visible("Drag across the strings to strum")
  shivering = wire(tab, 1)
  expect shivering.starts_with("M 54 0 L 298 ") and wire(tab, 0) == at_rest
  wait(50ms)
  expect wire(tab, 1) != shivering
  wait(3s)
  expect tab.count(css(".blur")) == 0 and wire(tab, 1) == at_rest
}

test "a string that's damped stops shivering" {
  tab = open_by_typing("C Am")
  tab.press("down")
  wait(200ms)
  tab.press("space")
  expect tab.count(css(".blur")) == 3
}

test "a number key plucks that string, as a click on it does" {
  tab = open_by_typing("C")
  for number in 1..=6 { tab.press("{number}") }
  expect heard() == "E4 C4 G3 E3 C3"
  tab.press_in("Chords", "5")
  expect strikes().size == 5
}

test "with Shift, the arrows strum slowly and softly" {
  tab = open_by_typing("D")
  for key in ["shift+down", "shift+up", "down"] { tab.press(key) }
  expect heard() == "D3 A3 D4 F♯4 F♯4 D4 A3 D3 D3 A3 D4 F♯4"
  for gentle in [strikes()[3], strikes()[7]] {
    expect gentle.attack.force < strikes()[11].attack.force / 2.0
    expect gentle.delay > 2.0 * strikes()[11].delay
  }
}
