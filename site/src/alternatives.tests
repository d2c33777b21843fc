import codec
import test_tabs { BrowserTab, css, open_tab }
import ./ear { Ear, heard, open_song }
import ./speaker { Speaker }

with test_tabs, Speaker = Ear {}

test "a pinned shape is played, used for each of its chords, and followed by their neighbors" {
  tab = open_song("Am Dm Am")
  tab.click("Other shapes")
  expect tab.texts(css(".choice[aria-pressed=true]")) == ["x 0 2 2 1 0"]
  tab.click("5 7 7 5 5 5")
  expect heard() == "A2 E3 A3 C4 E4 A4"
  expect tab.count("Am: 5 7 7 5 5 5") == 2 and tab.is_visible("Dm: x 5 7 7 6 5")
  expect tab.count(css(".pinned")) == 2

  tab.click("Other shapes")
  tab.click("Unpin")
  expect tab.is_visible("Dm: x x 0 2 3 1") and tab.count(css(".pinned")) == 0
}

test "a pin is set aside while it would break a rule" {
  tab = open_song("Am")
  tab.click("Other shapes")
  tab.click("5 7 7 5 5 5")
  tab.click("Barres")
  expect tab.is_visible("Am: x 0 2 2 1 0") and tab.count(css(".pinned")) == 0
  tab.click("Barres")
  expect tab.is_visible("Am: 5 7 7 5 5 5")
}

test "a pin stays when a setting lets in easier shapes" {
  tab = open_song("Cm7")
  for label in ["Barres", "Other shapes", "x 3 1 3 x 3", "Barres"] { tab.click(label) }
  expect tab.is_visible("Cm7: x 3 1 3 x 3") and tab.count(css(".pinned")) == 1
}

fn offered(tab: BrowserTab) -> List<Text> { tab.texts(css(".choice small")) }

fn chosen(tab: BrowserTab) -> List<Text> { tab.texts(css(".choice[aria-pressed=true] small")) }

test "a pin that isn't among the 24 comes first, but not while it's set aside" {
  tab = open_song("E7#9")
  tab.click("Other shapes")
  easiest = offered(tab)
  song = `{"line":"E7#9","pins":{"E7#9":"x 7 6 7 8 x"}}`
  tab.visit("/#{codec.base64(song)}")
  expect easiest.size == 24 and offered(tab) == ["x 7 6 7 8 x"] + easiest
  expect chosen(tab) == ["x 7 6 7 8 x"]
  for label in ["Close", "Raise the capo", "Other shapes"] { tab.click(label) }
  expect not offered(tab).has("x 7 6 7 8 x") and tab.is_visible("Unpin")
}

test "the shapes don't come back by themselves, after another tab has emptied the line" {
  tab = open_song("Am")
  other = open_tab("/")
  tab.click("Other shapes")
  other.type("Chords", "")
  tab.type("Chords", "G")
  expect tab.count(css("dialog")) == 0
}

test "the shapes stay open just as long as their chord does" {
  tab = open_song("Am")
  tab.click("Other shapes")
  (line, by_link) = (each("", "H", "G", "C13b9#9#11", "Am G"), each(true, false))
  for shown in [line, "Am"] {
    song = "\{\"line\":\"{shown}\"}"
    if by_link {
      tab.visit("/#{codec.base64(song)}")
    } else {
      tab.store(:local, "songbook", "\{\"current\":{song}}")
    }

    expect tab.texts(css("dialog h2")).join("") == if line == "Am G" { "Shapes for Am" } else { "" }
  }
}
