// What the page tests do in a tab, whichever part of the page they're about.
import codec
import json
import test_tabs { BrowserTab, css, open_tab }
import ./song { Song }
import ./songbook { Example }

// It's typed over the first example, and the guitar then has the keys.
pub fn open_by_typing(text: Str) -> BrowserTab {
  tab = open_tab("/")
  tab.type("Chords", text)
  tab.press("escape")
  tab
}

pub fn open_by_link(song: Song) -> BrowserTab { open_tab(link_to(song)) }

pub fn link_to(song: Song) -> Text { link_holding(json.encode(song)) }

// For JSON that's written out, as an older page or a person may have left it.
pub fn link_holding(song_json: Str) -> Text { "/#{codec.base64(song_json)}" }

// Presses Copy link, and gives the address without its origin.
pub fn copy_link(tab: BrowserTab) -> Text {
  tab.click("Copy link")
  (_, fragment) = (tab.copied() else "").cut('#')
  "/#{fragment else panic("no link was copied")}"
}

// Chooses an item of Songs.
pub fn choose(tab: BrowserTab, item: Str) {
  for label in ["Songs", item] { tab.click(label) }
}

// This leaves the pointer where it is.
pub fn choose_by_keys(tab: BrowserTab, item: Str) {
  for label in ["Songs", item] { tab.press_in(label, "enter") }
}

// Opens Songs to read them, and closes it again.
pub fn earlier_songs(tab: BrowserTab) -> List<Text> {
  tab.click("Songs")
  titles = tab.texts(css("[role=menuitem] .title"))
  tab.press("escape")
  titles[Example.all.size..]
}

// The words, the next chord, the section and the chord, such as "Next G | Chorus | C".
pub fn place_shown(tab: BrowserTab) -> Text { tab.texts(css("h2, .prompt p")).join(" | ") }

pub fn section_button(number: Int) -> Text { css(".section:nth-child({number})") }

// The tempo, the beats and the pattern, such as "90 4 Folk".
pub fn rhythm_shown(tab: BrowserTab) -> Text {
  "{tab.value("Tempo")} {tab.texts(css(".rhythm [aria-pressed=true]")).join(" ")}"
}

pub fn saved_songbook(tab: BrowserTab) -> Text? { tab.stored(:local, "songbook") }

// Saves it as another tab would.
pub fn save_songbook(tab: BrowserTab, songbook_json: Str, is_heard: Bool = true) {
  tab.store(:local, "songbook", songbook_json, is_heard: is_heard)
}
