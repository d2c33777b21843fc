// Turns a line of chord names into the steps that are shown and played.
import json { Json }
import ./catalog { Catalog, search_for }
import ./chords { Chord }
import ./lineup
import ./notes { Pitch }
import ./rules { keeps_the_rules }
import ./search { Candidate }
import ./setup { Setup, StringIndex, all_strings, string_count }
import ./shapes { Shape }

// For a chord's name, the tab of the shape that the player has chosen for it.
pub type Pins = Map<Text, Text>

pub data Song { line: Text, setup: Setup = Setup {}, pins: Pins = Map() }

pub Song is Json

// A step has no chord if its name can't be read. Without a shape it's silent. `pitches` has what
// each string would sound.
pub type Step {
  pub readonly name: Text,
  pub readonly chord: Chord?,
  pub readonly shape: Shape?,
  pub readonly pitches: List<Pitch?>,
}
  claim @pitches.size == string_count
  claim every sounding in @pitches {
    if sounding is some(pitch) { @shape is not none and names_a_chord_with(@name, pitch) }
  }

pub spec fn names_a_chord_with(name: Str, pitch: Pitch) -> Bool {
  opaque

  chords.parse(name) is some(chord) and chord.has(pitch % 12)
}

pub fn Song.is_pinned(self, step: Step) -> Bool {
  step.shape is some(shape) and @pins.get(step.name) == shape.tab(@setup.capo)
}

// A step's shape keeps the rules for the chord that it names. It's silent only if none was found.
spec fn is_faithful(step: Step, setup: Setup) -> Bool {
  chord = chords.parse(step.name) else return step.chord is none and step.shape is none
  step.chord == chord and match step.shape {
    some(shape) => keeps_the_rules(shape, chord, setup)
    none => search.candidates(chord, setup).is_empty()
  }
}

spec fn sounds_its_shape(step: Step, setup: Setup) -> Bool {
  every string in 0..string_count { step.pitches[string] == step.shape?.pitch(string, setup) }
}

// A pin is followed whenever it's of one of the shapes that were found.
spec fn keeps_its_pin(name: Str, shape: Shape, setup: Setup, pins: Pins) -> Bool {
  opaque

  every found in search_for(name, setup) {
    if pins.get(name) == found.shape.tab(setup.capo) { pins.get(name) == shape.tab(setup.capo) }
  }
}

// Some shape has the pin's tab and can be played, however many others are easier.
spec fn has_playable_pin(name: Str, setup: Setup, pins: Pins) -> Bool {
  opaque

  chords.parse(name) is some(chord) and any shape: Shape {
    search.is_playable(shape, chord, setup) and pins.get(name) == shape.tab(setup.capo)
  }
}

spec fn was_found(name: Str, choice: Candidate?, setup: Setup) -> Bool {
  opaque

  chosen = choice else return search_for(name, setup).is_empty()
  search_for(name, setup).has(chosen)
}

spec fn may_choose(name: Str, choice: Candidate?, setup: Setup, pins: Pins) -> Bool {
  was_found(name, choice, setup)
    and if choice is some(chosen) { keeps_its_pin(name, chosen.shape, setup, pins) }
}

spec fn is_way_to_play(names: [Text], way: [Candidate?], setup: Setup, pins: Pins) -> Bool {
  way.size == names.size
    and every at in 0..names.size { may_choose(names[at], way[at], setup, pins) }
}

// The steps have the shapes of `way`, and no other way to play the line takes less effort and
// movement.
spec fn is_easiest(
  steps: [Step],
  way: [Candidate?],
  names: [Text],
  setup: Setup,
  pins: Pins,
) -> Bool {
  is_way_to_play(names, way, setup, pins)
    and steps.size == way.size
    and (every at in 0..way.size { steps[at].shape == way[at]?.shape })
    and every other: List<Candidate?> {
      if is_way_to_play(names, other, setup, pins) { lineup.cost(way) <= lineup.cost(other) }
    }
}

pub fn arrange(names: [Text], setup: Setup, pins: Pins, catalog: Catalog) -> List<Step> {
  claim result.size == names.size and every at in 0..names.size { result[at].name == names[at] }
  claim every step in result { is_faithful(step, setup) and sounds_its_shape(step, setup) }
  claim every step in result {
    if step.shape is some(shape) { keeps_its_pin(step.name, shape, setup, pins) }
  }

  claim every step in result {
    if has_playable_pin(step.name, setup, pins) {
      step.shape?.tab(setup.capo) == pins.get(step.name)
    }
  }

  claim any way: List<Candidate?> { is_easiest(result, way, names, setup, pins) }

  options = options_for_each(names, setup, pins, catalog)
  way = lineup.easiest(options)
  prove is_way_to_play(names, way, setup, pins)
  prove every other: List<Candidate?> {
    if is_way_to_play(names, other, setup, pins) { lineup.is_lineup(options, other) }
  }

  steps = List.filled_by(names.size, at => step_for(names[at], way[at], setup))
  prove is_easiest(steps, way, names, setup, pins)
  steps
}

fn step_for(name: Str, choice: Candidate?, setup: Setup) -> Step {
  proved require was_found(name, choice, setup)
  claim result.name == name and result.shape == choice?.shape
  claim is_faithful(result, setup) and sounds_its_shape(result, setup)

  shape = choice?.shape
  pitches = all_strings.map(string => shape?.pitch(string, setup))
  prove every string in 0..string_count {
    if pitches[string] is some(pitch) { names_a_chord_with(name, pitch) }
  } by {
    is_in_its_chord(name, choice, setup, string)
  }

  Step { name, chord: chords.parse(name), shape, pitches }
}

proof fn is_in_its_chord(name: Str, choice: Candidate?, setup: Setup, string: StringIndex) {
  require was_found(name, choice, setup)
  claim if choice?.shape.pitch(string, setup) is some(pitch) { names_a_chord_with(name, pitch) }

  if choice is some(chosen) and chords.parse(name) is some(chord) {
    prove keeps_the_rules(chosen.shape, chord, setup)
  }
}

spec fn are_shapes_for(name: Str, candidates: [Candidate], setup: Setup, pins: Pins) -> Bool {
  candidates.is_empty() == may_choose(name, none, setup, pins) and every candidate: Candidate {
    candidates.has(candidate) == may_choose(name, candidate, setup, pins)
  }
}

// Songs repeat their chords, so each name is searched for only once.
fn options_for_each(
  names: [Text],
  setup: Setup,
  pins: Pins,
  catalog: Catalog,
) -> List<List<Candidate>> {
  claim result.size == names.size
  claim every at in 0..names.size { are_shapes_for(names[at], result[at], setup, pins) }

  var options = List<List<Candidate>>()
  for at, name in names {
    options.push(match names[..at].find(name) {
      some(earlier) => options[earlier]
      none => options_for(name, setup, pins, catalog)
    })
  }

  options
}

// A pin only narrows the choice. One that doesn't suit this setup is ignored.
fn options_for(name: Str, setup: Setup, pins: Pins, catalog: Catalog) -> List<Candidate> {
  claim are_shapes_for(name, result, setup, pins)

  candidates = catalog.candidates(name, setup)
  tab = pins.get(name) else return candidates
  pinned = candidates.filter(candidate => candidate.shape.tab(setup.capo) == tab)
  if pinned.is_empty() { candidates } else { pinned }
}
