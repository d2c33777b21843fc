// Finds the shapes for a chord. The search only proposes them, and `rules.allows` decides.
import ./chords { Chord }
import ./comfort
import ./fingering { Frets }
import ./rules
import ./setup { Setup, StringIndex, all_strings, last_fret, string_count }
import ./shapes { Fret, Shape }

// This is enough to have a choice all along the neck.
const most_candidates = 24

pub data Candidate { shape: Shape, effort: Int }

// The easiest shapes, with the easiest of all first.
pub fn candidates(chord: Chord, setup: Setup) -> List<Candidate> {
  claim every candidate in result { rules.keeps_the_rules(candidate.shape, chord, setup) }
  claim every candidate in result {
    candidate.effort == comfort.effort(candidate.shape, chord, setup)
  }

  var found = List<Candidate>()
  for frets in patterns(chord, setup) {
    shape = fingering.finger(frets, setup) else continue
    if rules.allows(shape, chord, setup) {
      found.push(Candidate { shape, effort: comfort.effort(shape, chord, setup) })
    }
  }

  found.sort_by(candidate => candidate.effort)
  found.truncate(most_candidates)
  found
}

// The frets that have been chosen for the thicker strings. `lowest` and `highest` are of those that
// need a finger, and `missing` has the essential notes that they don't yet sound.
data Draft {
  frets: Frets = [none; string_count],
  lowest: Int = last_fret,
  highest: Int = 0,
  sounding: Int = 0,
  missing: List<Int>,
}

// Every choice of frets that sounds the chord within reach.
fn patterns(chord: Chord, setup: Setup) -> List<Frets> {
  essential = chord.tones.filter(tone => tone.is_essential)
  var drafts: List<Draft> = [Draft { missing: essential.map(tone => Int(tone.note.pitch_class())) }]
  for string in all_strings {
    frets = frets_in_chord(string, chord, setup)
    strings_left = string_count - 1 - string

    // The drafts that stay as they are leave this string muted.
    drafts.append(drafts.flat_map(draft => frets.map(fret => draft.playing(string, fret, setup))))
    drafts.retain(draft => {
      draft.highest - draft.lowest < setup.reach
        and draft.missing.size <= strings_left
        and draft.sounding + strings_left >= rules.fewest_strings
    })
  }

  drafts.map(draft => draft.frets)
}

fn frets_in_chord(string: StringIndex, chord: Chord, setup: Setup) -> List<Fret> {
  var frets = List<Fret>()
  for fret in setup.capo..=last_fret {
    if chord.has((setup.tuning[string] + fret) % 12) { frets.push(fret) }
  }

  frets
}

fn Draft.playing(self, string: StringIndex, fret: Fret, setup: Setup) -> Draft {
  var draft = self
  draft.frets[string] = fret
  draft.sounding += 1
  draft.missing.retain(note => note != (setup.tuning[string] + fret) % 12)
  if fret > setup.capo {
    draft.lowest = min(@lowest, fret)
    draft.highest = max(@highest, fret)
  }

  draft
}
