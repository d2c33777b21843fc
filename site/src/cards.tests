import test_tabs { css, open_tab }
import ./browsing { open_by_typing }
import ./samples { harbor }

with test_tabs

test "the cards show bar lines, headings, slashes and repeats" {
  tab = open_by_typing("{harbor}\n[End]\nD | / E x3")
  expect tab.texts(css(".bar strong")) == ["Am", "F", "C", "F", "D"]
  expect tab.texts(css(".margin")) == ["Verse", "×2", "Chorus", "", "/ /", "", "End | /", "×3"]
}

test "a diagram begins at the nut, or else says which fret it begins at" {
  tab = open_tab("/")
  tab.type("Chords", "C")
  expect tab.count(css(".chord .nut")) == 1 and tab.count(css(".chord circle.mark")) == 2
  expect tab.attribute(css(".chord .finger-3"), "x") == "24"
  expect tab.attribute(css(".chord .finger-3"), "y") == "43"
  tab.type("Chords", "C#m")
  expect tab.texts(css(".first-fret")) == ["4"] and tab.count(css(".chord path.mark")) == 1
  expect tab.attribute(css(".chord .finger-1"), "y") == "15"
  expect tab.attribute(css(".chord .finger-1"), "width") == "54"
}
