// Finds the shapes for a chord. The search only proposes them, and `rules.allows` decides.
import ./chords { Chord }
import ./comfort
import ./fingering { Frets, frets_of }
import ./rules
import ./setup { Setup, StringIndex, all_strings, last_fret, string_count }
import ./shapes { Fret, Shape }

// This is enough to have a choice all along the neck.
const most_candidates = 24

pub data Candidate { shape: Shape, effort: Int }

// The tab is that of a shape that's offered, or of any other that keeps the rules with the fingers
// that are chosen for its frets.
pub spec fn can_play(tab: Str, chord: Chord, setup: Setup) -> Bool {
  opaque

  (any offered in candidates(chord, setup) { offered.shape.tab(setup.capo) == tab })
    or any shape: Shape {
      shape.tab(setup.capo) == tab
        and rules.keeps_the_rules(shape, chord, setup)
        and fingering.finger(frets_of(shape, setup.capo), setup) == shape
    }
}

pub spec fn is_found(tab: Str, chord: Chord, setup: Setup) -> Bool {
  not with_tab(tab, chord, setup).is_empty()
}

// The easiest shapes, with the easiest of all first.
pub fn candidates(chord: Chord, setup: Setup) -> List<Candidate> {
  claim every candidate in result { rules.keeps_the_rules(candidate.shape, chord, setup) }
  claim every candidate in result {
    candidate.effort == comfort.effort(candidate.shape, chord, setup)
  }

  claim every candidate in result { all_candidates(chord, setup).has(candidate) }

  // A shape's frets are left out only if they get no fingering, or 24 others are at least as easy.
  claim result.size <= 24
  claim every shape: Shape {
    if rules.keeps_the_rules(shape, chord, setup)
        and fingered(frets_of(shape, setup.capo), chord, setup) is some(candidate) {
      is_kept_or_beaten(candidate, result)
    }
  }

  easiest_few(all_candidates(chord, setup))
}

// The shapes that are written as `tab`, however many others are easier.
pub fn with_tab(tab: Str, chord: Chord, setup: Setup) -> List<Candidate> {
  claim every candidate in result {
    rules.keeps_the_rules(candidate.shape, chord, setup)
      and candidate.effort == comfort.effort(candidate.shape, chord, setup)
      and candidate.shape.tab(setup.capo) == tab
  }

  claim if can_play(tab, chord, setup) { not result.is_empty() }

  found = all_candidates(chord, setup)
  prove every offered in candidates(chord, setup) { found.has(offered) }
  prove if can_play(tab, chord, setup) {
    any candidate in found { candidate.shape.tab(setup.capo) == tab }
  }

  found.filter(candidate => candidate.shape.tab(setup.capo) == tab)
}

// What Other shapes shows: the easiest, and before them the pinned one if it isn't among those.
pub fn choices(chord: Chord, pin: Text?, setup: Setup) -> List<Candidate> {
  spec usual = candidates(chord, setup)
  claim every choice in result { rules.keeps_the_rules(choice.shape, chord, setup) }
  claim if pin is some(tab)
      and is_found(tab, chord, setup)
      and not (any offered in usual { offered.shape.tab(setup.capo) == tab }) {
    result.size > usual.size
      and result[0].shape.tab(setup.capo) == tab
      and result[result.size - usual.size..] == usual
  } else {
    result == usual
  }

  easiest = candidates(chord, setup)
  tab = pin else return easiest
  if easiest.any(candidate => candidate.shape.tab(setup.capo) == tab) { return easiest }
  with_tab(tab, chord, setup) + easiest
}

fn all_candidates(chord: Chord, setup: Setup) -> List<Candidate> {
  claim every candidate in result {
    rules.keeps_the_rules(candidate.shape, chord, setup)
      and candidate.effort == comfort.effort(candidate.shape, chord, setup)
  }

  claim every shape: Shape {
    if rules.keeps_the_rules(shape, chord, setup)
        and fingered(frets_of(shape, setup.capo), chord, setup) is some(candidate) {
      result.has(candidate)
    }
  }

  tried = patterns(chord, setup)
  found = tried.filter_map(frets => fingered(frets, chord, setup))
  prove every shape: Shape {
    if rules.keeps_the_rules(shape, chord, setup) { tried.has(frets_of(shape, setup.capo)) }
  } by {
    has_a_pattern(shape, chord, setup)
  }

  found
}

fn fingered(frets: Frets, chord: Chord, setup: Setup) -> Candidate? {
  claim if fingering.finger(frets, setup) is some(shape)
      and rules.keeps_the_rules(shape, chord, setup) {
    result?.shape == shape
  }

  claim if result is some(candidate) {
    rules.keeps_the_rules(candidate.shape, chord, setup)
      and candidate.effort == comfort.effort(candidate.shape, chord, setup)
  }

  shape = try fingering.finger(frets, setup)
  if not rules.allows(shape, chord, setup) { return none }
  Candidate { shape, effort: comfort.effort(shape, chord, setup) }
}

fn easiest_few(take found: List<Candidate>) -> List<Candidate> {
  claim result.size <= 24
  claim every candidate in result { (old found).has(candidate) }
  claim every candidate in old found { is_kept_or_beaten(candidate, result) }

  found.sort_by(candidate => candidate.effort)
  found.truncate(most_candidates)
  found
}

spec fn is_kept_or_beaten(candidate: Candidate, kept: [Candidate]) -> Bool {
  kept.has(candidate)
    or (kept.size == 24 and every other in kept { other.effort <= candidate.effort })
}

// The frets that have been chosen for the thicker strings. `lowest` and `highest` are of those that
// need a finger, and `missing` has the essential notes that they don't yet sound.
data Draft {
  frets: Frets = [none; string_count],
  lowest: Fret = last_fret,
  highest: Fret = 0,
  sounding: Int = 0,
  missing: List<Int>,
}

// Every choice of frets that sounds the chord within reach.
fn patterns(chord: Chord, setup: Setup) -> List<Frets> {
  claim every frets: Frets {
    if is_pattern(frets, chord, setup) { result.has(frets) }
  }

  var drafts: List<Draft> = [Draft { missing: essential_notes(chord) }]

  for string in 0..string_count {
    invariant every frets: Frets {
      if is_pattern(frets, chord, setup) {
        any draft in drafts { leads_to(draft, frets, string, setup) }
      }
    }

    drafts = with_string(drafts, string, chord, setup)
  }

  drafts.map(draft => draft.frets)
}

fn essential_notes(chord: Chord) -> List<Int> {
  claim result.all_distinct(note => note)
  claim every note in result {
    any tone in chord.tones { tone.is_essential and tone.note.pitch_class() == note }
  }

  chord.tones.filter(tone => tone.is_essential).map(tone => Int(tone.note.pitch_class()))
}

fn with_string(
  take drafts: List<Draft>,
  string: StringIndex,
  chord: Chord,
  setup: Setup,
) -> List<Draft> {
  claim every frets: Frets {
    every draft in old drafts {
      if is_pattern(frets, chord, setup) and leads_to(draft, frets, string, setup) {
        any next in result { leads_to(next, frets, string + 1, setup) }
      }
    }
  }

  choices = frets_in_chord(string, chord, setup)
  spec before = drafts

  // The drafts that stay as they are leave this string muted.
  drafts.append(drafts.flat_map(draft => draft.playing_each(string, choices, setup)))
  prove every frets: Frets {
    every draft in before {
      if is_pattern(frets, chord, setup) and leads_to(draft, frets, string, setup) {
        any next in drafts { leads_to(next, frets, string + 1, setup) }
      }
    }
  }

  prove every frets: Frets {
    every draft in drafts {
      if is_pattern(frets, chord, setup) and leads_to(draft, frets, string + 1, setup) {
        draft.can_finish(string + 1, setup)
      }
    }
  } by {
    is_never_dropped(draft, frets, string + 1, chord, setup)
  }

  drafts.retain(draft => draft.can_finish(string + 1, setup))
  drafts
}

fn Draft.can_finish(self, done: Int, setup: Setup) -> Bool {
  require 0 <= done <= string_count

  strings_left = string_count - done
  @highest - @lowest < setup.reach
    and @missing.size <= strings_left
    and @sounding >= rules.fewest_strings - strings_left
}

fn Draft.playing_each(self, string: StringIndex, choices: [Fret], setup: Setup) -> List<Draft> {
  claim every frets: Frets {
    if leads_to(self, frets, string, setup) and frets[string] is some(fret) and choices.has(fret) {
      any next in result { leads_to(next, frets, string + 1, setup) }
    }
  }

  choices.map(fret => @playing(string, fret, setup))
}

fn frets_in_chord(string: StringIndex, chord: Chord, setup: Setup) -> List<Fret> {
  claim every fret in setup.capo..=last_fret {
    if chord.has((setup.tuning[string] + fret) % 12) { result.has(fret) }
  }

  var frets = List<Fret>()
  for fret in setup.capo..=last_fret {
    if chord.has((setup.tuning[string] + fret) % 12) { frets.push(fret) }
  }

  frets
}

fn Draft.playing(self, string: StringIndex, fret: Fret, setup: Setup) -> Draft {
  claim every frets: Frets {
    if leads_to(self, frets, string, setup) and frets[string] == fret {
      leads_to(result, frets, string + 1, setup)
    }
  }

  var draft = self
  draft.frets[string] = fret
  draft.sounding += 1
  draft.missing.retain(note => note != (setup.tuning[string] + fret) % 12)
  if fret > setup.capo {
    draft.lowest = min(@lowest, fret)
    draft.highest = max(@highest, fret)
  }

  draft
}

// The rest is the proof that no draft is dropped while it could still become a shape.

// What the rules ask of a shape's frets, whichever fingers hold them.
spec fn is_pattern(frets: Frets, chord: Chord, setup: Setup) -> Bool {
  opaque

  frets.count(held => held is not none) >= 3
    and (every tone in chord.tones {
      if tone.is_essential { sounds_from(frets, 0, tone.note.pitch_class(), setup) }
    })
    and every string, held in frets {
      if held is some(fret) {
        fret >= setup.capo
          and chord.has((setup.tuning[string] + fret) % 12)
          and every other in frets {
            if other is some(far) and fret > setup.capo { far - fret < setup.reach }
          }
      }
    }
}

spec fn sounds_from(frets: Frets, first: Int, note: Int, setup: Setup) -> Bool {
  any string in 0..string_count {
    string >= first and frets[string] is some(fret) and (setup.tuning[string] + fret) % 12 == note
  }
}

// The draft agrees with these frets on the first `done` strings, and the rest have what it's
// missing.
spec fn leads_to(draft: Draft, frets: Frets, done: Int, setup: Setup) -> Bool {
  opaque

  0 <= done <= string_count
    and (every string in 0..string_count {
      draft.frets[string] == if string < done { frets[string] } else { none }
    })
    and (draft.lowest == last_fret or (draft.lowest > setup.capo and frets.has(draft.lowest)))
    and (draft.highest == 0 or frets.has(draft.highest))
    and draft.sounding == frets[..done].count(held => held is not none)
    and draft.missing.all_distinct(note => note)
    and every note in draft.missing { sounds_from(frets, done, note, setup) }
}

proof fn has_a_pattern(shape: Shape, chord: Chord, setup: Setup) {
  require rules.keeps_the_rules(shape, chord, setup)
  claim is_pattern(frets_of(shape, setup.capo), chord, setup)
}

proof fn is_never_dropped(draft: Draft, frets: Frets, done: Int, chord: Chord, setup: Setup) {
  require is_pattern(frets, chord, setup) and leads_to(draft, frets, done, setup)
  claim draft.can_finish(done, setup)

  // Each missing note needs a string of its own.
  to_come = range_list(done, string_count)
    .map(string => (setup.tuning[string] + (frets[string] else 0)) % 12)
  prove every string in done..string_count {
    to_come[string - done] == (setup.tuning[string] + (frets[string] else 0)) % 12
  }

  pigeonhole(draft.missing, note => note, to_come)
}
