import test_tabs { css, open_tab }
import ./browsing { choose, copy_link, link_holding, open_by_typing, rhythm_shown }
import ./samples { old_song }

with test_tabs

test "a link carries the song to a friend, and opens only once" {
  tab = open_by_typing("F♯m D/F#")
  for _ in 0..2 { tab.click("Tune string 6 down") }
  friend = open_tab(copy_link(tab), browser: "friend")
  expect friend.value("Chords") == "F♯m D/F#" and friend.is_visible("Tuning: Drop D")
  friend.type("Chords", "E")
  friend.reload()
  expect friend.value("Chords") == "E"
}

test "a damaged link changes nothing" {
  tab = open_by_typing("Am F")
  tab.visit(each("/#nonsense", link_holding(`{"line":"C","setup":{"reach":40}}`)))
  expect tab.value("Chords") == "Am F" and tab.has_text(css(".toast"), "damaged")
}

test "the tempo, beats and pattern belong to the song, and an old link has the first ones" {
  tab = open_tab(link_holding(old_song))
  expect rhythm_shown(tab) == "90 4 Folk" and tab.texts(css(".bar strong")) == ["Am", "F", "C", "G"]
  for card in ["Am: x 0 2 2 1 0", "F: x x 3 2 1 1", "C: x 3 2 0 1 0", "G: 3 2 0 0 0 3"] {
    expect tab.is_visible(card)
  }

  tab.type("Tempo", "132")
  for label in ["3 beats", "Picked"] { tab.click(label) }
  tab.reload()
  for showing in [tab, open_tab(copy_link(tab), browser: "friend")] {
    expect rhythm_shown(showing) == "132 3 Picked"
  }

  choose(tab, "New song")
  expect rhythm_shown(tab) == "90 4 Folk"
  choose(tab, "Am F C G")
  expect rhythm_shown(tab) == "132 3 Picked"
}
