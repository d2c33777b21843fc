// Saving the songbook. Opening its songs from the menu is in toolbar.tests.
import test_tabs { css, open_tab }
import ./browsing { earlier_songs, open_by_typing, rhythm_shown, save_songbook }
import ./samples { old_song }

with test_tabs

test "a song and its tuning outlast a reload, and follow into another tab" {
  tab = open_by_typing("Am F")
  other = open_tab("/")
  for _ in 0..2 { tab.click("Tune string 6 down") }
  tab.reload()
  for showing in [tab, other] {
    expect showing.value("Chords") == "Am F" and showing.is_visible("Tuning: Drop D")
  }
}

test "the page still works when nothing can be saved" {
  tab = open_tab("/")
  tab.set_storage_full(true)
  tab.type("Chords", "Am F")
  for _ in 0..2 { tab.click("Tune string 6 down") }
  expect tab.texts(css(".chord strong")) == ["Am", "F"] and tab.is_visible("Tuning: Drop D")
}

test "a songbook that was saved before songs had a rhythm still opens" {
  tab = open_tab("/")
  save_songbook(tab, "\{\"current\":{old_song},\"earlier\":[\{\"line\":\"D\"}]}")
  expect tab.value("Chords") == "Am F C G" and rhythm_shown(tab) == "90 4 Folk"
  expect earlier_songs(tab) == ["D"]
}
