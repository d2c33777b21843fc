import test_tabs { css, open_tab }

with test_tabs

test "the guitar holds the first chord that's typed" {
  tab = open_tab("/")
  expect tab.texts(css(".note")) == ["×", "C", "E", "G", "C", "E"]
  tab.type("Chords", "F#m D")
  expect tab.texts(css(".note")) == ["F♯", "C♯", "F♯", "A", "C♯", "F♯"]
  expect tab.name_of(css(".strings")) == "A guitar, holding 2 4 4 2 2 2"
}

// Frets 1 to 4 are at 176, 239, 298 and 353, and the strings are 34 apart from 90.
test "each finger is drawn on its string, before its fret" {
  tab = open_tab("/")
  tab.type("Chords", "F#m")
  for (finger, place) in [(1, "207px 90px"), (3, "326px 124px"), (4, "326px 158px")] {
    expect (tab.attribute(css(".finger.finger-{finger}"), "style") else "").contains(place)
  }

  expect tab.attribute(css(".finger.finger-1 rect"), "height") == "200"
  expect tab.attribute(css(".finger.finger-3 rect"), "height") == "30"
  expect tab.texts(css(".finger.lifted")) == ["2"]
}
