import test_tabs { BrowserTab, css, open_tab }
import ./browsing { open_by_typing, place_shown, section_button }
import ./samples { harbor }

with test_tabs

test "one click reaches a section, and a card keeps her in it" {
  tab = open_by_typing(harbor)
  expect tab.texts(css(".section")) == ["Verse", "Chorus ×2", "verse", "Chorus"]
  tab.click(section_button(4))
  expect place_shown(tab) == "Next G | Chorus | C"
  tab.click(css("li:nth-child(6) .chord"))
  expect place_shown(tab) == "Next Am | Chorus | G"
  tab.click(css("li:nth-child(2) .chord"))
  expect place_shown(tab) == "A day by the sea | Next Am | Verse · time 1 of 2 on this line | F"
}

test "a heading with nothing to replay is marked, and has no steps" {
  tab = open_by_typing("[Bridge]")
  expect tab.texts(css(".section.silent")) == ["Bridge No chords"]
  tab.press("space")
  expect tab.count(css(".chord")) == 0 and place_shown(tab) == "" and tab.is_disabled("Next chord")
  tab.type("Chords", "C\n[Bridge]\n[Verse]\nG")
  for key in ["escape", "space"] { tab.press(key) }
  expect tab.texts(css(".section")) == ["Start", "Bridge No chords", "Verse"]
  expect tab.count(css(".section.silent")) == 1 and place_shown(tab) == "Next C | Verse | G"
}
