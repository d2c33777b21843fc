// Saving the songbook. Opening its songs from the menu is in toolbar.tests.
import test_tabs { css, open_tab }
import ./browsing {
  choose, copy_link, earlier_songs, link_holding, open_by_typing, rhythm_shown, save_songbook,
  saved_songbook,
}
import ./samples { old_song }

with test_tabs

test "a song and its tuning outlast a reload, and follow into another tab" {
  tab = open_by_typing("Am F")
  other = open_tab("/")
  for _ in 0..2 { tab.click("Tune string 6 down") }
  tab.reload()
  for showing in [tab, other] {
    expect showing.value("Chords") == "Am F" and showing.is_visible("Tuning: Drop D")
  }
}

test "the page still works when nothing can be saved" {
  tab = open_tab("/")
  tab.set_storage_full(true)
  tab.type("Chords", "Am F")
  for _ in 0..2 { tab.click("Tune string 6 down") }
  expect tab.texts(css(".chord strong")) == ["Am", "F"] and tab.is_visible("Tuning: Drop D")
}

test "a songbook that was saved before songs had a rhythm still opens" {
  tab = open_tab("/")
  save_songbook(tab, "\{\"current\":{old_song},\"earlier\":[\{\"line\":\"D\"}]}")
  expect tab.value("Chords") == "Am F C G" and rhythm_shown(tab) == "90 4 Folk"
  expect earlier_songs(tab) == ["D"]
}

const pinned_songbook = `{"current":{"line":"E7#9 A7","pins":{"E7#9":"x 7 6 7 8 x"},"rhythm":{"tempo":132,"beats":3,"pattern":"picked"}},"earlier":[{"line":"D"}],"openings":7}`

test "saved songs and links keep their form, in which a song's text is its line" {
  tab = open_tab("/")
  save_songbook(tab, pinned_songbook)
  tab.reload()
  expect tab.is_visible("E7#9: x 7 6 7 8 x") and tab.is_visible("A7: x 0 2 0 2 0")
  expect rhythm_shown(tab) == "132 3 Picked"

  in_full = `{"line":"E7#9 A7","setup":{"tuning":[40,45,50,55,59,64],"capo":0,"reach":4,"allows_barres":true},"pins":{"E7#9":"x 7 6 7 8 x"},"rhythm":{"tempo":132,"beats":3,"pattern":"picked"}}`
  expect copy_link(tab) == link_holding(in_full)
  choose(tab, "D")
  expect (saved_songbook(tab) else "").ends_with(`,"earlier":[` + in_full + `],"openings":8}`)
}

test "a damaged songbook opens at the first example, and what she then types is kept" {
  tab = open_tab("/")
  save_songbook(tab, pinned_songbook[..pinned_songbook.size - 9])
  tab.reload()
  expect tab.value("Chords") == "C G/B Am Em F C/G Dm7 G7" and earlier_songs(tab) == []
  tab.type("Chords", "Am F")
  tab.reload()
  expect tab.value("Chords") == "Am F"
}
