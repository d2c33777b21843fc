// Long random sessions, in which all that's heard is compared with what the page shows.
import random
import test_tabs { BrowserTab, css, open_tab, wait }
import ./browsing { choose_by_keys, link_holding, open_by_typing, save_songbook }
import ./ear { Ear, damped, listen }
import ./speaker { Speaker }

with test_tabs, Speaker = Ear {}

// Worked out by hand, with C as 0.
table notes_of(name: Str) -> List<Int> {
  "C"           => [0, 4, 7]
  "Cm"          => [0, 3, 7]
  "D" or "D/F#" => [2, 6, 9]
  "D7"          => [2, 6, 9, 0]
  "Dsus4"       => [2, 7, 9]
  "Em"          => [4, 7, 11]
  "F#maj7"      => [6, 10, 1, 5]
  "G"           => [7, 11, 2]
  "G7"          => [7, 11, 2, 5]
  "Am7"         => [9, 0, 4, 7]
  else          => []
}

const texts: List<Text> = ["C Am7 F#maj7 H D/F#", "G7 Cm", "D7 Em C13b9#9#11 G", "Dsus4", ""]

const settings: List<Text> = [
  "Raise the capo", "Lower the capo", "Barres", "Narrow the reach", "Widen the reach",
  "Tune string 4 down", "Tune string 2 up",
]

// Every way in which the hand can come to hold something else.
type Change = step | setting | typing | pin | example | new_song | link | other_tab

fn one_of(choices: [Text], edit dice: random.Rng) -> Text { choices[dice.below(choices.size)] }

// These use only the keyboard, so that the pointer can be in the middle of a stroke.
fn make(change: Change, tab: BrowserTab, edit dice: random.Rng) {
  text = one_of(texts, edit dice)
  song = "\{\"line\":\"{text}\",\"setup\":\{\"capo\":{dice.below(4)}}}"
  match change {
    :step => tab.press_in(css("#guitar"), one_of(["space", "right", "left", "home"], edit dice))
    :setting => {
      control = one_of(settings, edit dice)
      if tab.is_enabled(control) { tab.press_in(control, "enter") }
    }
    :typing => tab.type("Chords", text)
    :pin => if tab.is_enabled("Other shapes") {
      tab.press_in("Other shapes", "enter")
      choice = if tab.is_visible("Unpin") {
        "Unpin"
      } else {
        one_of(tab.texts(css(".choice small")), edit dice)
      }

      tab.press_in(choice, "enter")
    }
    :example => choose_by_keys(tab, one_of(["Campfire", "Back porch"], edit dice))
    :new_song => choose_by_keys(tab, "New song")
    :link => tab.visit(link_holding(song))
    :other_tab => save_songbook(tab, "\{\"current\":{song}}")
  }
}

// The pitch of each string, from the pegs, the capo and the frets that the page shows.
fn shown_pitches(tab: BrowserTab) -> List<Int?> {
  frets = tab.name_of(css(".strings")).replace("A guitar, holding ", "")
  if frets == "no chord" { return List.filled(6, none) }

  names: List<Text> = ["C", "C♯", "D", "E♭", "E", "F", "F♯", "G", "A♭", "A", "B♭", "B"]
  all_pitches = List.filled_by(128, pitch => "{names[pitch % 12]}{pitch / 12 - 1}")
  capo = tab.texts(css(".capo output"))[0].replace("Fret ", "").to_int() else 0
  pegs = tab.texts(css(".pegs output"))
  List.filled_by(6, string => {
    open = all_pitches.find(pegs[string]) else panic("a peg shows a pitch")
    frets.words().list()[string].to_int().map(fret => open + capo + fret)
  })
}

// `sounding` has each string that's been plucked and not damped since.
data Listener { sounding: Map<Int, Int> = Map(), plucks: Int = 0, damps: Int = 0 }

// Gives the strings that have been plucked since it last listened.
fn Listener.listen(edit self, tab: BrowserTab) -> List<Int> {
  for call in Speaker.damp.calls[@damps..] {
    _ = @sounding.swap_remove(call.args.string)
    @damps += 1
  }

  shown = shown_pitches(tab)
  var plucked = List<Int>()
  for call in Speaker.pluck.calls[@plucks..] {
    expect shown[call.args.strike.string] == call.args.pitch
    @sounding[call.args.strike.string] = call.args.pitch
    @plucks += 1
    plucked.push(call.args.strike.string)
  }

  allowed = tab.texts(css(".holding h2")).flat_map(name => notes_of(name))
  for string, pitch in @sounding { expect shown[string] == pitch and allowed.has(pitch % 12) }
  plucked
}

// Every string that the shape shows is plucked, and a chord is silent only if it's marked.
fn Listener.strum(edit self, tab: BrowserTab, key: Str) {
  tab.press_in(css("#guitar"), key)
  plucked = @listen(tab)
  expect plucked.size == shown_pitches(tab).count(pitch => pitch is not none)
  expect plucked.is_empty() == (tab.count(css(".holding h2:not(.silent)")) == 0)
}

// The strings are 34 apart from 90. Gap 0 is above them all, and gap 6 is below.
fn point_at_gap(tab: BrowserTab, gap: Int) {
  tab.point_at(css(".strings"), 1030.0, 73.0 + 34.0 * F64(gap))
}

fn Listener.drag(edit self, tab: BrowserTab, from: Int, to: Int) {
  point_at_gap(tab, to)
  shown = shown_pitches(tab)
  crossed = [0, 1, 2, 3, 4, 5].filter(
    string => min(from, to) <= string < max(from, to) and shown[string] is not none
  )
  expect @listen(tab) == if from < to { crossed } else { crossed.reversed() }
}

test "however the chord changes in mid-stroke, each string sounds just the note that's shown" {
  set_time_limit(480s)
  tab = open_by_typing(texts[0])
  tab.set_frame_rate(4)
  var dice = random.new(each(1, 2)), listener = Listener {}, damping_changes = Set<Change>()
  for _ in 0..6 {
    var changes = Change.all.map(change => change)
    dice.shuffle(edit changes)
    for change in changes {
      listener.strum(tab, one_of(["down", "up"], edit dice))
      (start, middle) = (6 * dice.below(2), 1 + dice.below(5))
      point_at_gap(tab, start)
      tab.pointer_down()
      listener.drag(tab, start, middle)

      // A string is still heard for a second after it's seen to stop.
      if dice.below(5) == 0 { wait(3.5s) }
      damps_before = listener.damps
      make(change, tab, edit dice)
      expect listener.listen(tab).is_empty() or change == :pin
      if listener.damps > damps_before { damping_changes.add(change) }

      listener.drag(tab, middle, 6 - start)
      tab.pointer_up()
      expect listener.listen(tab) == []

      // The next change needs strings that can ring.
      if change == :new_song { tab.type("Chords", texts[0]) }
    }
  }

  // Each kind of change was really made, while strings were ringing.
  expect damping_changes == Set.of(Change.all)
}

// The test above keeps opening songs, so its settings never get far from the usual ones.
test "strings sound just the notes that are shown, however far the settings wander" {
  set_time_limit(300s)
  tab = open_by_typing(texts[0])
  controls = List<Text>.filled(2, "Next chord") + ["Previous chord"] + settings
  var dice = random.new(1), listener = Listener {}
  for _ in 0..200 {
    control = one_of(controls, edit dice)
    if tab.is_enabled(control) { tab.press_in(control, "enter") }
    expect listener.listen(tab) == []
    listener.strum(tab, "down")
  }
}

test "whatever she changes while it plays, Play plucks just the notes that are shown, or stops" {
  set_time_limit(480s)
  tab = open_by_typing(texts[0])
  tab.set_frame_rate(1)
  var dice = random.new(each(1, 2)), listener = Listener {}, planned = 0
  for _ in 0..2 {
    var changes = Change.all.map(change => change)
    dice.shuffle(edit changes)
    for change in changes {
      if tab.is_visible("Play") {
        tab.type("Chords", "| C Am7 D/F# | Em G x2")
        for key in ["escape", "p"] { tab.press(key) }
      }

      for _ in 0..=dice.below(6) {
        planned += listener.listen(tab).size
        listen(140ms)
      }

      tab.press_in(css("#guitar"), one_of(["down", "up", "3"], edit dice))
      _ = listener.listen(tab)
      make(change, tab, edit dice)
      _ = listener.listen(tab)
      goes_on = change is :step | :setting | :pin
      expect tab.is_visible("Stop") == goes_on
      if not goes_on {
        listen(700ms)
        expect listener.listen(tab) == []
      }
    }
  }

  // Play really was playing.
  expect planned > 50
}

test "a hidden tab's strings are damped when another tab changes the chord" {
  tab = open_by_typing("C")
  other = open_tab("/")
  tab.press("down")
  tab.hide()
  other.type("Chords", "H")
  expect damped() == [1, 2, 3, 4, 5]
}
