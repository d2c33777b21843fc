// Scores shapes in points, where fewer is better. The weights are a matter of taste. They're set so
// that standard tuning gives the shapes in a chord book, and no rule depends on them.
import ./chords { Chord }
import ./fingering
import ./notes { Pitch }
import ./setup { Setup, all_strings, string_count }
import ./shapes { Press, Shape }

// What a shape costs by itself: how hard it is to hold, and how poor it sounds.
pub fn effort(shape: Shape, chord: Chord, setup: Setup) -> Int {
  fingering.strain(shape.fingers)
    + height_cost(shape, setup)
    + muting_cost(shape, chord)
    + voicing_cost(shape, chord, setup)
}

// Open strings among notes that are far up the neck put the chord's notes out of order.
fn height_cost(shape: Shape, setup: Setup) -> Int {
  top = (shape.presses().map(press => press.fret).max() else return 0) - setup.capo
  has_open_string = all_strings.any(
    string => not shape.is_muted[string] and shape.fret(string, setup.capo) == setup.capo
  )
  3 * top + if has_open_string and top > 3 { 15 } else { 0 }
}

// A pick can easily miss the thick strings. The others have to be damped by the fretting hand.
fn muting_cost(shape: Shape, chord: Chord) -> Int {
  first = shape.is_muted.find_where(is_muted => not is_muted) else return 0
  last = shape.is_muted.find_last_where(is_muted => not is_muted) else return 0
  inner = shape.is_muted[first..last].count(is_muted => is_muted)
  muted = shape.is_muted.count(is_muted => is_muted)

  // A power chord is meant to be played on a few thick strings.
  if chord.tones.size == 2 { return 6 * first + 36 * inner }
  4 * muted * muted + 14 * (string_count - 1 - last) + 36 * inner
}

fn voicing_cost(shape: Shape, chord: Chord, setup: Setup) -> Int {
  pitches = shape.pitches(setup)
  bass = chord.bass else chord.root
  is_inverted = pitches.min().map(pitch => pitch % 12) != bass.pitch_class()
  left_out =
    chord.tones.count(tone => not pitches.any(pitch => pitch % 12 == tone.note.pitch_class()))
  (if is_inverted { 40 } else { 0 }) + 6 * left_out + (if is_muddy(pitches) { 14 } else { 0 })
}

// Neighboring notes growl when they're low.
fn is_muddy(pitches: [Pitch]) -> Bool {
  pitches.any(low => low < 50 and pitches.any(other => 1 <= other - low <= 2))
}

// What it costs to change from one shape to the next. The hand shifts along the neck, and each
// finger of the new shape has to find its place.
pub fn movement(from: Shape, to: Shape) -> Int {
  // Whatever the weights, each fret of a shift costs something, and only staying put is free.
  claim result >= shift(from, to).abs()
  claim (result == 0)
    == (shift(from, to) == 0
      and every finger, held in to.fingers { held is none or held == from.fingers[finger] })

  var points = 6 * shift(from, to).abs()
  for finger, held in to.fingers {
    press = held else continue
    points += match from.fingers[finger] {
      some(before) => travel(before, press)
      none => 2
    }
  }

  points
}

// How many frets the hand moves toward the body. One that holds nothing is free to be anywhere.
pub fn shift(from: Shape, to: Shape) -> Int {
  (to.position() else return 0) - (from.position() else return 0)
}

// A finger that slides along its string guides the others, so it costs less than one that's lifted.
fn travel(from: Press, to: Press) -> Int {
  if from == to {
    0
  } else if from.first == to.first {
    1
  } else {
    2 + (to.first - from.first).abs() / 2
  }
}
