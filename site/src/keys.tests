// Stepping by the keys, and the help. Strumming by them is in strings.tests.
import test_tabs { css, open_tab }

with test_tabs

test "Space takes one step, even if it's held, or a button was just clicked" {
  tab = open_tab("/")
  tab.type("Chords", "C G Am Em D")
  tab.click("Next chord")
  tab.press("space")
  expect tab.texts(css("h2")) == ["Am"]
  tab.click("C: x 3 2 0 1 0")
  tab.key_down("space")
  tab.key_repeat("space")
  tab.key_up("space")
  expect tab.texts(css("h2")) == ["G"]
}

test "Space only steps, when the focus was left on a menu's button or a disabled one" {
  tab = open_tab("/")
  tab.click("Songs")
  for key in ["escape", "space"] { tab.press(key) }
  expect tab.texts(css("h2")) == ["G/B"] and tab.attribute("Songs", "aria-expanded") == "false"
  for _ in 0..2 { tab.click("Widen the reach") }
  tab.press("space")
  expect tab.texts(css("h2")) == ["Am"]
}

test "the help's examples are all chords that can be played" {
  tab = open_tab("/")
  tab.press("?")
  examples = tab.texts(css("dialog strong"))[0]
  tab.click("Close")
  tab.type("Chords", examples)
  expect tab.count(css(".chord")) == 12 and tab.count(css(".chord.silent")) == 0
}

test "the help explains each part of the notation" {
  tab = open_tab("/")
  tab.press("?")
  written = tab.texts(css(".notation dt")).join(" ")
  for part in ["#", ">", "[", "x2", "|", "/", "N.C."] { expect written.contains(part) }
}

test "the help explains her own shapes, and a replay's own words" {
  tab = open_tab("/")
  tab.press("?")
  for words in ["Your own shape", "x7678x", "its own words"] {
    expect tab.has_text(css("dialog"), words)
  }
}
