import test_tabs { BrowserTab, css }
import ./browsing { open_by_typing, rhythm_shown }
import ./ear { Ear, damped, heard, strikes }
import ./speaker { Speaker }

with test_tabs, Speaker = Ear {}

fn pegs(tab: BrowserTab) -> Text { tab.texts(css(".pegs output")).join(" ") }

test "a named tuning sets all six strings, and the keys play it straight away" {
  tab = open_by_typing("C G")
  tab.click("Tuning: Standard")
  tab.click("Open G")
  expect pegs(tab) == "D2 G2 D3 G3 B3 D4"
  expect tab.texts(css(".open-note")).join(" ") == "D G D G B D"
  for key in ["space", "down"] { tab.press(key) }
  expect tab.is_visible("G: x 0 0 0 0 0") and heard() == "G2 D3 G3 B3 D4"
}

test "the arrows in the tuning menu don't strum" {
  tab = open_by_typing("C G")
  tab.press_in("Tuning: Standard", "enter")
  for key in ["down", "space"] { tab.press(key) }
  expect tab.is_visible("Tuning: Drop D") and heard() == "" and tab.texts(css("h2")) == ["C"]
}

test "turning a peg changes the fingering, and not the chord" {
  tab = open_by_typing("E")
  tab.click("Tune string 3 up")
  expect pegs(tab) == "E2 A2 D3 A♭3 B3 E4" and tab.is_visible("Tuning: Your own")
  tab.press("down")
  expect tab.is_visible("E: 0 2 2 0 0 0") and heard() == "E2 B2 E3 A♭3 B3 E4"
}

test "a peg stops at the end of its range" {
  tab = open_by_typing("E")
  for _ in 0..12 { tab.press_in("Tune string 6 down", "enter") }
  expect pegs(tab) == "E1 A2 D3 G3 B3 E4" and tab.is_disabled("Tune string 6 down")
}

test "too narrow a reach silences a ringing chord, and a wider one finds its shape again" {
  tab = open_by_typing("F#maj7")
  tab.press("down")
  for _ in 0..3 { tab.click("Narrow the reach") }
  expect tab.texts(css(".reach output")) == ["1 fret"] and tab.is_disabled("Narrow the reach")
  expect tab.is_visible("F#maj7: No shape") and damped().size == strikes().size >= 4
  tab.click("Widen the reach")
  expect not tab.is_visible("F#maj7: No shape")
}

test "with a capo, a chord still sounds as it's named" {
  tab = open_by_typing("Eb")
  for _ in 0..3 { tab.click("Raise the capo") }
  tab.press("down")
  expect tab.texts(css(".capo output")) == ["Fret 3"]
    and tab.attribute(css("rect.capo"), "x") == "257"
  expect tab.is_visible("Eb: x 3 2 0 1 0") and heard() == "E♭3 G3 B♭3 E♭4 G4"
  expect tab.attribute(css(".chord .finger-3"), "y") == "43"
}

test "barres can be turned off, by the pointer or by Enter" {
  tab = open_by_typing("F")
  tab.click("Barres")
  expect tab.is_visible("F: x x 3 2 1 1") and tab.count(css(".finger.lifted")) == 0
  tab.press("enter")
  expect tab.is_visible("F: 1 3 3 2 1 1") and tab.is_checked("Barres")
}

test "a diagram counts its frets and open strings from the capo" {
  tab = open_by_typing("Eb")
  for _ in 0..3 { tab.click("Raise the capo") }
  expect tab.count(css(".chord circle.mark")) == 2
  tab.type("Chords", "Em")
  expect tab.is_visible("Em: x 4 6 6 5 4") and tab.texts(css(".first-fret")) == ["4"]
}

test "only a tempo from 40 to 240 is taken" {
  (typed, kept) = each(("40", 40), ("240", 240), ("39", 90), ("241", 90), ("", 90), ("99.5", 90))
  tab = open_by_typing("C")
  tab.type("Tempo", typed)
  tab.press("enter")
  expect tab.is_focused(css("#guitar")) and rhythm_shown(tab) == "{kept} 4 Folk"
  expect tab.count(css(".toast")) == if kept == 90 { 1 } else { 0 }
  tab.reload()
  expect rhythm_shown(tab) == "{kept} 4 Folk"
}
