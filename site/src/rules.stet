// What every shape on the page has to satisfy. `keeps_the_rules` states it for the proofs, and
// `allows` is the check that runs. They're written apart so that one slip can't change both.
import ./chords { Chord }
import ./setup { Setup, last_fret, string_count }
import ./shapes { Shape }

pub spec fn keeps_the_rules(shape: Shape, chord: Chord, setup: Setup) -> Bool {
  sounds_only_the_chord(shape, chord, setup)
    and sounds_the_whole_chord(shape, chord, setup)
    and has_its_bass(shape, chord, setup)
    and fits_the_hand(shape, setup)
}

spec fn sounds_only_the_chord(shape: Shape, chord: Chord, setup: Setup) -> Bool {
  every string in 0..string_count {
    if shape.pitch(string, setup) is some(pitch) {
      any tone in chord.tones { pitch % 12 == tone.note.pitch_class() }
    }
  }
}

// Without this, one string would pass for any chord that has its note.
spec fn sounds_the_whole_chord(shape: Shape, chord: Chord, setup: Setup) -> Bool {
  every tone in chord.tones {
    if tone.is_essential {
      any string in 0..string_count {
        shape.pitch(string, setup) is some(pitch) and pitch % 12 == tone.note.pitch_class()
      }
    }
  }
}

// The bass is the lowest pitch, which in an odd tuning needn't be on the thickest string.
spec fn has_its_bass(shape: Shape, chord: Chord, setup: Setup) -> Bool {
  bass = chord.bass else return true
  shape.pitches(setup).min() is some(lowest) and lowest % 12 == bass.pitch_class()
}

spec fn fits_the_hand(shape: Shape, setup: Setup) -> Bool {
  shape.fingers.size <= 4 and every finger in shape.fingers {
    if finger is some(press) {
      press.fret > setup.capo
        and (setup.allows_barres or press.last <= press.first)
        and every other in shape.fingers {
          if other is some(far) { far.fret - press.fret + 1 <= setup.reach }
        }
    }
  }
}

pub fn allows(shape: Shape, chord: Chord, setup: Setup) -> Bool {
  claim result == keeps_the_rules(shape, chord, setup)

  is_the_chord(shape, chord, setup) and is_within_reach(shape, setup)
}

fn is_the_chord(shape: Shape, chord: Chord, setup: Setup) -> Bool {
  pitches = shape.pitches(setup)
  if chord.bass is some(bass) and pitches.min().map(pitch => pitch % 12) != bass.pitch_class() {
    return false
  }

  pitches.all(pitch => chord.has(pitch % 12)) and chord.tones.all(tone => {
    not tone.is_essential or pitches.any(pitch => pitch % 12 == tone.note.pitch_class())
  })
}

fn is_within_reach(shape: Shape, setup: Setup) -> Bool {
  var lowest = last_fret, highest = 0
  for finger in shape.fingers {
    press = finger else continue
    if press.is_barre() and not setup.allows_barres { return false }
    lowest = min(lowest, press.fret)
    highest = max(highest, press.fret)
  }

  lowest > setup.capo and highest - lowest < setup.reach
}
