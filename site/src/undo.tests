// Undo and Redo are the browser's own, so these run in Chromium.
import test_tabs { BrowserTab, css, open_tab }
import ./browsing { choose, link_to, save_songbook, saved_songbook }
import ./setup { Setup }
import ./song { Song }

with test_tabs

fn open_in_chromium() -> BrowserTab {
  tab = open_tab("/")
  _ = tab.bounding_box("Chords")
  tab
}

fn write_song(tab: BrowserTab, text: Str) {
  choose(tab, "New song")
  tab.type("Chords", text)
}

test "Undo and Redo don't bring the song that she emptied into the one that she opened" {
  set_time_limit(120s)
  tab = open_in_chromium()
  other = open_tab("/")
  for text in ["C G D Em", "Am F"] { write_song(tab, text) }
  for key in ["ctrl+a", "backspace"] { tab.press(key) }
  expect tab.value("Chords") == ""
  match each("Songs", "link", "other tab") {
    "Songs" => choose(tab, "C G D Em")
    "link" => tab.visit(link_to(Song { text: "C G D Em" }))
    else => choose(other, "C G D Em")
  }

  for target in [css("#guitar"), "Chords"] {
    tab.focus(target)
    for at in 0..6 {
      tab.press(if at < 3 { "ctrl+z" } else { "ctrl+shift+z" })
      expect tab.value("Chords") == "C G D Em"
    }
  }

  tab.reload()
  expect tab.value("Chords") == "C G D Em"
}

test "Undo and Redo reach her edits since the song was opened, and none from before" {
  set_time_limit(120s)
  tab = open_in_chromium()
  write_song(tab, "C G D Em")
  choose(tab, "New song")
  tab.paste("Chords", "Am F")
  choose(tab, "C G D Em")
  tab.click("Chords")
  for key in ["ctrl+z", "ctrl+shift+z"] { tab.press(key) }
  expect tab.value("Chords") == "C G D Em"
  tab.click("Songs")
  expect tab.is_visible("Am F")
  tab.press("escape")

  tab.click("Chords")
  for key in ["end", "space", "A", "escape"] { tab.press(key) }
  tab.click("Chords")
  tab.press("ctrl+z")
  expect tab.value("Chords") == "C G D Em"
  tab.press("ctrl+shift+z")
  expect tab.value("Chords") == "C G D Em A"

  choose(tab, "New song")
  tab.press("ctrl+z")
  expect tab.value("Chords") == ""
}

// What her last edits leave in the browser's history, for either of the song's two fields.
type Edit = typed | emptied | pasted | undone | tempo

fn make(change: Edit, tab: BrowserTab) {
  tab.type("Chords", "Am F")
  match change {
    :typed => {}
    :emptied => for key in ["ctrl+a", "backspace"] { tab.press(key) }
    :pasted => tab.paste("Chords", " G7")
    :undone => for key in ["home", "delete", "ctrl+z"] { tab.press(key) }
    :tempo => {
      tab.press_in("Tempo", "ctrl+a")
      for key in ["backspace", "6", "0", "enter"] { tab.press(key) }
    }
  }
}

// A twin is another song with just the same text, so that nothing in the field changes.
type Opening = example | new_song | link | twin

fn open_by(opening: Opening, tab: BrowserTab) {
  match opening {
    :example => choose(tab, "Garage")
    :new_song => choose(tab, "New song")
    :link => tab.visit(link_to(Song { text: "D A" }))
    :twin => tab.visit(link_to(Song { text: tab.value("Chords"), setup: Setup { capo: 2 } }))
  }
}

fn shown_and_saved(tab: BrowserTab) -> List<Text> {
  [tab.value("Chords"), tab.value("Tempo"), saved_songbook(tab) else ""]
}

test "whatever she did before, and however a song was opened, Undo stops at how it was then" {
  set_time_limit(300s)
  tab = open_in_chromium()
  other = open_tab("/")
  (opener, opening) = (each(tab, other), Opening.all[each(0..Opening.all.size)])
  for change in Edit.all {
    make(change, tab)
    open_by(opening, opener)
    opened = shown_and_saved(tab)
    for key in ["ctrl+shift+z", "ctrl+z", "ctrl+z", "ctrl+shift+z"] {
      tab.press_in(css("#guitar"), key)
      expect (change, shown_and_saved(tab)) == (change, opened)
    }

    tab.press_in("Chords", "E")
    edited = shown_and_saved(tab)
    for _ in 0..3 { tab.press("ctrl+z") }
    expect edited != opened and shown_and_saved(tab) == opened
    for _ in 0..3 { tab.press("ctrl+shift+z") }
    expect shown_and_saved(tab) == edited
  }
}

test "Undo outlasts another tab's capo, but not its typing" {
  set_time_limit(120s)
  tab = open_in_chromium()
  other = open_tab("/")
  write_song(tab, "Am F")
  tab.press("backspace")
  other.click("Raise the capo")
  tab.press("ctrl+z")
  expect tab.value("Chords") == "Am F"

  for key in ["ctrl+a", "backspace"] { tab.press(key) }
  other.type("Chords", "C G")
  tab.press("ctrl+z")
  expect tab.value("Chords") == "C G"
}

test "an Undo in a tab that hasn't yet heard of another song leaves that song alone" {
  set_time_limit(120s)
  tab = open_in_chromium()
  other = open_tab("/", browser: "other")
  for writing in [tab, other] { write_song(writing, "Am F") }
  tab.press("backspace")
  choose(other, "Garage")
  saved = saved_songbook(other) else panic("Garage was saved")
  save_songbook(tab, saved, is_heard: false)
  tab.press("ctrl+z")
  expect saved_songbook(tab) == saved and tab.value("Chords") == other.value("Chords")
}

test "the focus stays where it was when a link or another tab changes the song" {
  set_time_limit(120s)
  tab = open_in_chromium()
  other = open_tab("/")
  tab.type("Chords", "C")
  target = each("Chords", "Tempo", css("#guitar"))
  tab.focus(target)
  other.type("Chords", "D")
  expect tab.value("Chords") == "D" and tab.is_focused(target)
  tab.visit(link_to(Song { text: "E" }))
  expect tab.value("Chords") == "E" and tab.is_focused(target)
}

test "when nothing can be saved, a song that she opens still starts Undo afresh, and takes her edits" {
  set_time_limit(120s)
  tab = open_in_chromium()
  write_song(tab, "Am F")
  tab.set_storage_full(true)
  for key in ["ctrl+a", "backspace"] { tab.press(key) }
  choose(tab, "Garage")
  tab.press("ctrl+z")
  expect tab.value("Chords") == "D5 F5 G5 D5 Bb5 C5"
  tab.type("Chords", "E A")
  expect tab.texts(css(".chord strong")) == ["E", "A"]
}
