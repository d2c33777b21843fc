// What every shape on the page has to satisfy. `keeps_the_rules` states it for the proofs, and
// `allows` is the check that runs. They're written apart so that one slip can't change both.
import ./chords { Chord }
import ./setup { Capo, Setup, last_fret, string_count }
import ./shapes { Fingers, Press, Shape }

// Fewer than this wouldn't be a strum.
pub const fewest_strings = 3

pub spec fn keeps_the_rules(shape: Shape, chord: Chord, setup: Setup) -> Bool {
  opaque

  sounds_only_the_chord(shape, chord, setup)
    and sounds_the_whole_chord(shape, chord, setup)
    and has_its_bass(shape, chord, setup)
    and sounds_three_strings(shape)
    and fits_the_hand(shape, setup)
    and is_a_real_hand(shape, setup.capo)
}

spec fn sounds_only_the_chord(shape: Shape, chord: Chord, setup: Setup) -> Bool {
  every string in 0..string_count {
    if shape.pitch(string, setup) is some(pitch) {
      any tone in chord.tones { pitch % 12 == tone.note.pitch_class() }
    }
  }
}

// Without this, one string would pass for any chord that has its note.
spec fn sounds_the_whole_chord(shape: Shape, chord: Chord, setup: Setup) -> Bool {
  every tone in chord.tones {
    if tone.is_essential {
      any string in 0..string_count {
        shape.pitch(string, setup) is some(pitch) and pitch % 12 == tone.note.pitch_class()
      }
    }
  }
}

// The bass is the lowest pitch, which in an odd tuning needn't be on the thickest string.
spec fn has_its_bass(shape: Shape, chord: Chord, setup: Setup) -> Bool {
  bass = chord.bass else return true
  shape.pitches(setup).min() is some(lowest) and lowest % 12 == bass.pitch_class()
}

spec fn sounds_three_strings(shape: Shape) -> Bool {
  shape.is_muted.count(is_muted => not is_muted) >= 3
}

spec fn fits_the_hand(shape: Shape, setup: Setup) -> Bool {
  shape.fingers.size <= 4 and every finger in shape.fingers {
    if finger is some(press) {
      press.fret > setup.capo
        and (setup.allows_barres or press.last <= press.first)
        and every other in shape.fingers {
          if other is some(far) { far.fret - press.fret + 1 <= setup.reach }
        }
    }
  }
}

spec fn is_a_real_hand(shape: Shape, capo: Capo) -> Bool {
  are_uncrossed(shape.fingers)
    and are_flat_only_where_they_can_be(shape.fingers)
    and every finger in shape.fingers {
      if finger is some(press) { is_well_placed(press, shape, capo) }
    }
}

// From the index on, each finger is farther up the neck, or on thinner strings of the same fret.
spec fn are_uncrossed(fingers: Fingers) -> Bool {
  every later in 0..fingers.size {
    every earlier in 0..later {
      if fingers[earlier] is some(near) and fingers[later] is some(far) {
        near.fret < far.fret or (near.fret == far.fret and near.last < far.first)
      }
    }
  }
}

// The middle finger never lies flat, and the ring finger does only while the little one is lifted.
spec fn are_flat_only_where_they_can_be(fingers: Fingers) -> Bool {
  every at, finger in fingers {
    if finger is some(press) and press.first < press.last {
      at == 0 or at == 3 or (at == 2 and fingers[3] is none)
    }
  }
}

// A finger holds a note, and frets no muted string. A flat one lies on toward the thin strings, and
// can only lift clear of them by muting one, so until then none can sound from behind it.
spec fn is_well_placed(press: Press, shape: Shape, capo: Capo) -> Bool {
  (any string in press.first..=press.last { shape.fret(string, capo) == press.fret })
    and (every string in press.first..=press.last { not shape.is_muted[string] })
    and every string in press.last + 1..string_count {
      if press.first < press.last and shape.fret(string, capo) < press.fret {
        any touched in press.last + 1..=string { shape.is_muted[touched] }
      }
    }
}

pub fn allows(shape: Shape, chord: Chord, setup: Setup) -> Bool {
  claim result == keeps_the_rules(shape, chord, setup)

  is_the_chord(shape, chord, setup)
    and shape.is_muted.count(is_muted => not is_muted) >= fewest_strings
    and is_within_reach(shape, setup)
    and can_be_held(shape, setup.capo)
}

fn is_the_chord(shape: Shape, chord: Chord, setup: Setup) -> Bool {
  claim result
    == (sounds_only_the_chord(shape, chord, setup)
      and sounds_the_whole_chord(shape, chord, setup)
      and has_its_bass(shape, chord, setup))

  pitches = shape.pitches(setup)
  if chord.bass is some(bass) and pitches.min().map(pitch => pitch % 12) != bass.pitch_class() {
    return false
  }

  pitches.all(pitch => chord.has(pitch % 12)) and chord.tones.all(tone => {
    not tone.is_essential or pitches.any(pitch => pitch % 12 == tone.note.pitch_class())
  })
}

fn is_within_reach(shape: Shape, setup: Setup) -> Bool {
  claim result == fits_the_hand(shape, setup)

  var lowest = last_fret, highest = 0
  for finger in shape.fingers {
    press = finger else continue
    if press.is_barre() and not setup.allows_barres { return false }
    lowest = min(lowest, press.fret)
    highest = max(highest, press.fret)
  }

  lowest > setup.capo and highest - lowest < setup.reach
}

pub fn can_be_held(shape: Shape, capo: Capo) -> Bool {
  can_be_formed(shape.fingers)
    and shape.fingers.all(finger => can_press(finger else return true, shape, capo))
}

fn can_be_formed(fingers: Fingers) -> Bool {
  claim result == (are_uncrossed(fingers) and are_flat_only_where_they_can_be(fingers))

  if fingers[1] is some(middle) and middle.is_barre() { return false }
  if fingers[2] is some(ring) and ring.is_barre() and fingers[3] is not none { return false }
  for at, finger in fingers {
    press = finger else continue
    if fingers[..at].any(
      earlier => earlier is some(near) and (near.fret, near.last) >= (press.fret, press.first)
    ) {
      return false
    }
  }

  true
}

fn can_press(press: Press, shape: Shape, capo: Capo) -> Bool {
  claim result == is_well_placed(press, shape, capo)

  var holds_a_note = false
  for string in press.first..press.last + 1 {
    if shape.is_muted[string] { return false }
    holds_a_note = holds_a_note or shape.fret(string, capo) == press.fret
  }

  if press.is_barre() {
    for string in press.last + 1..string_count {
      if shape.is_muted[string] { break }
      if shape.fret(string, capo) < press.fret { return false }
    }
  }

  holds_a_note
}
