import json
import test_tabs { BrowserTab, css, open_tab }
import ./browsing {
  choose, choose_by_keys, earlier_songs, open_by_typing, rhythm_shown, save_songbook,
  saved_songbook,
}
import ./ear { Ear, heard }
import ./samples { harbor }
import ./setup { Setup }
import ./songbook { Songbook }
import ./speaker { Speaker }

with test_tabs

test "every example can be played, and the song that it replaced can be had back" {
  tab = open_by_typing("Am F")
  tab.click("Raise the capo")
  for example in Example.all {
    choose(tab, example.title)
    expect tab.value("Chords") == example.text and tab.count(css(".chord.silent")) == 0
    expect tab.is_visible("Tuning: {example.tuning.title}")
  }

  choose(tab, "Am F")
  expect tab.value("Chords") == "Am F" and tab.is_visible("Fret 1")
}

test "a song opens at its first chord, and an untouched example isn't kept as one's own" {
  tab = open_tab("/")
  tab.press("space")
  for label in ["Songs", "Campfire", "Songs"] { tab.click(label) }
  expect tab.texts(css("h2")) == ["G"] and tab.count(css("[role=menuitem]")) == 8
}

test "her song outlasts an evening of trying the examples with a capo" {
  set_time_limit(120s)
  tab = open_by_typing("Am F")
  for capo in [1, 2] {
    for at in 0..Example.all.size {
      // By its place, since one that she has changed may be listed under the same title.
      choose(tab, css("[role=menuitem]:nth-of-type({at + 2})"))
      expect tab.value("Chords") == Example.all[at].text
      for _ in 0..capo { tab.click("Raise the capo") }
    }
  }

  tab.click("Songs")
  expect tab.is_visible("Am F")
}

test "the oldest of many songs can be reached on a phone" {
  tab = open_tab("/")
  tab.resize(360, 640)
  songs = List.filled_by(60, at => "\{\"line\":\"Am {at}\"}")
  save_songbook(tab, "\{\"earlier\":[{songs.join(",")}]}")
  tab.click("Songs")
  menu = tab.bounding_box(css("[role=menu]"))
  expect 0.0 <= menu.y and menu.y + menu.height <= 640.0
  tab.click("Am 59")
  expect tab.value("Chords") == "Am 59"
}

test "an example doesn't ask for a barre after she has turned them off" {
  tab = open_by_typing("Am")
  for label in ["Barres", "Songs", "Walking down"] { tab.click(label) }
  expect not tab.is_checked("Barres") and tab.is_visible("F: x x 3 2 1 1")
}

test "every example is fitted to her hand, which doesn't make it a song of her own" {
  set_time_limit(120s)
  (reach, barres) = (each(1..=6), each(true, false))
  setup = "\{\"capo\":2,\"reach\":{reach},\"allows_barres\":{barres}}"
  tab = open_tab("/")
  save_songbook(tab, "\{\"current\":\{\"line\":\"Am\",\"setup\":{setup}}}")
  for example in Example.all {
    choose_by_keys(tab, example.title)
    expect tab.value("Chords") == example.text and tab.texts(css(".capo output")) == ["None"]
    expect tab.texts(css(".reach output")) == [reach.with_noun("fret", "frets")]
    expect tab.is_checked("Barres") == barres
  }

  tab.press_in("Songs", "enter")
  expect tab.texts(css("[role=menuitem] .title"))[Example.all.size..] == ["Am"]
}

fn settings_shown(tab: BrowserTab) -> Text {
  (capo, reach) = (tab.texts(css(".capo output"))[0], tab.texts(css(".reach output"))[0])
  "{tab.name_of(css(".presets"))}, capo {capo}, {reach}, barres {tab.is_checked("Barres")}"
}

test "she starts a second song, and the first keeps its tuning, capo and pin"
    with Speaker = Ear {} {
  set_time_limit(120s)
  tab = open_by_typing("Am F C G")
  for label in ["Tuning: Standard", "Drop D", "Raise the capo", "Raise the capo"] {
    tab.click(label)
  }

  for label in ["Narrow the reach", "Barres", "Other shapes"] { tab.click(label) }
  pin = tab.texts(css(".choice small"))[1]
  tab.click(pin)

  choose(tab, "New song")
  expect tab.value("Chords") == "" and tab.is_focused("Chords")
  expect tab.has_text(css(".cards"), "Type a few chords")
  expect settings_shown(tab) == "Tuning: Drop D, capo None, 3 frets, barres false"
  heard_before = heard()
  tab.press_in(css("#guitar"), "down")
  expect heard() == heard_before
  expect earlier_songs(tab) == ["Am F C G"]

  tab.type("Chords", "Am D")
  tab.click("Other shapes")
  expect tab.count(css(".pinned")) == 0 and not tab.is_visible("Unpin")
  tab.reload()
  choose(tab, "Am F C G")
  expect settings_shown(tab) == "Tuning: Drop D, capo Fret 2, 3 frets, barres false"
  expect tab.is_visible("Am: {pin}") and tab.count(css(".pinned")) == 1
  expect earlier_songs(tab) == ["Am D"]
}

test "New song comes first, and lists neither an untouched example nor a blank song" {
  tab = open_tab("/")
  for _ in 0..2 { choose(tab, "New song") }
  expect tab.value("Chords") == "" and tab.is_focused("Chords") and earlier_songs(tab) == []
  tab.reload()
  tab.click("Songs")
  expect tab.value("Chords") == "" and tab.texts(css("[role=menuitem]"))[0] == "New song"
}

test "New song keeps all of any song of her own, and carries over just the tuning and the hand" {
  set_time_limit(120s)
  text = Example.campfire.text
  var pins = Map<Text, Text>()
  pins["G"] = "3 5 5 4 3 3"
  odd_setup = Setup { tuning: [36, 45, 50, 55, 59, 65], capo: 9, reach: 6, allows_barres: false }
  (left, is_her_own) = each(
    (Song { text: "G Am", setup: odd_setup, pins }, true),
    (Song { text: "no chords yet" }, true),
    (Song { text, setup: Setup { tuning: odd_setup.tuning } }, true),
    (Song { text, setup: Setup { capo: 1 } }, true),
    (Song { text, pins }, true),
    (Song { text, setup: Setup { reach: 2, allows_barres: false } }, false),
    (Song { text: " ", setup: odd_setup, pins }, false),
  )
  older: List<Song> = [Song { text: "G", setup: odd_setup, pins }, Song { text: "Em" }]
  tab = open_tab("/")
  save_songbook(tab, json.encode(Songbook { current: left, earlier: older }))
  choose_by_keys(tab, "New song")
  tab.type("Chords", "D A")

  expect json.try_decode<Songbook>(saved_songbook(tab) else "") == Songbook {
    current: Song { text: "D A", setup: Setup { ..left.setup, capo: 0 } },
    earlier: if is_her_own { [left] + older } else { older },
    openings: 1,
  }
}

test "whichever key chooses New song, the next key is the first of her song" {
  tab = open_by_typing("Am F C")
  tab.press("space")
  tab.press_in("Songs", "enter")

  // Asking for a box runs this in Chromium, where the key might go on to the field.
  expect tab.is_focused("New song") and tab.bounding_box("New song").height > 0.0
  tab.press(each("enter", "space"))
  for key in ["D", "space", "A"] { tab.press(key) }
  expect tab.value("Chords") == "D A" and tab.texts(css("h2")) == ["D"]
}

test "New song keeps what another tab has just saved, even before this one hears of it" {
  tab = open_by_typing("Am F")
  tab.press_in("Songs", "enter")
  save_songbook(tab, `{"current":{"line":"Am F C"}}`, is_heard: false)
  tab.press_in("New song", "enter")
  expect tab.value("Chords") == "" and earlier_songs(tab) == ["Am F C"]
}

test "Songs lists a song by its title" {
  tab = open_by_typing(harbor)
  choose(tab, "New song")
  expect earlier_songs(tab) == ["Harbor"]
  choose(tab, "Harbor")
  expect tab.value("Chords") == harbor
}

test "an example with a rhythm of her own is kept, as one with a capo is" {
  tab = open_tab("/")
  tab.click(each("3 beats", "Beats"))
  choose(tab, "Campfire")
  expect rhythm_shown(tab) == "90 4 Folk" and earlier_songs(tab) == [Example.walking.text]
}
