// Undo and Redo are the browser's own, so these run in Chromium.
import codec
import json
import test_tabs { BrowserTab, css, open_tab }
import ./song { Song }

with test_tabs

fn open_in_chromium() -> BrowserTab {
  tab = open_tab("/")
  _ = tab.bounding_box("Chords")
  tab
}

fn choose(tab: BrowserTab, item: Str) {
  for label in ["Songs", item] { tab.click(label) }
}

fn write_song(tab: BrowserTab, line: Str) {
  choose(tab, "New song")
  tab.type("Chords", line)
}

fn link_to(song: Song) -> Text { "/#{codec.base64(json.encode(song))}" }

test "Undo and Redo don't bring the song that she emptied into the one that she opened" {
  set_time_limit(120s)
  tab = open_in_chromium()
  other = open_tab("/")
  for line in ["C G D Em", "Am F"] { write_song(tab, line) }
  for key in ["ctrl+a", "backspace"] { tab.press(key) }
  expect tab.value("Chords") == ""
  match each("Songs", "link", "other tab") {
    "Songs" => choose(tab, "C G D Em")
    "link" => tab.visit(link_to(Song { line: "C G D Em" }))
    else => choose(other, "C G D Em")
  }

  for target in [css("#guitar"), "Chords"] {
    tab.focus(target)
    for at in 0..6 {
      tab.press(if at < 3 { "ctrl+z" } else { "ctrl+shift+z" })
      expect tab.value("Chords") == "C G D Em"
    }
  }

  tab.reload()
  expect tab.value("Chords") == "C G D Em"
}

test "Undo and Redo reach her edits since the song was opened, and none from before" {
  set_time_limit(120s)
  tab = open_in_chromium()
  write_song(tab, "C G D Em")
  choose(tab, "New song")
  tab.paste("Chords", "Am F")
  choose(tab, "C G D Em")
  tab.click("Chords")
  for key in ["ctrl+z", "ctrl+shift+z"] { tab.press(key) }
  expect tab.value("Chords") == "C G D Em"
  tab.click("Songs")
  expect tab.is_visible("Am F")
  tab.press("escape")

  tab.click("Chords")
  for key in ["end", "space", "A", "escape"] { tab.press(key) }
  tab.click("Chords")
  tab.press("ctrl+z")
  expect tab.value("Chords") == "C G D Em"
  tab.press("ctrl+shift+z")
  expect tab.value("Chords") == "C G D Em A"

  choose(tab, "New song")
  tab.press("ctrl+z")
  expect tab.value("Chords") == ""
}
