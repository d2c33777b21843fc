// Turns a song's chord names into the steps that are shown and played.
import json { Json }
import ./bars
import ./catalog { Catalog, search_for }
import ./chords { Chord }
import ./lineup
import ./notes { Pitch }
import ./rhythm { Rhythm }
import ./rules { keeps_the_rules }
import ./search { Candidate }
import ./setup { Setup, StringIndex, all_strings, string_count }
import ./shapes { Shape }

// For a chord's name, the tab of the shape that the player has chosen for it.
pub type Pins = Map<Text, Text>

pub data Song {
  text: Text,
  setup: Setup = Setup {},
  pins: Pins = Map(),
  rhythm: Rhythm = Rhythm {},
}

// Saved songs and links have kept the key from when a song was just one line.
pub Song is Json { text as "line" }

// A step has no chord if its name can't be read. Without a shape it's silent. `pitches` has what
// each string would sound.
pub type Step {
  pub readonly name: Text,
  pub readonly chord: Chord?,
  pub readonly shape: Shape?,
  pub readonly pitches: List<Pitch?>,
}
  claim @pitches.size == string_count
  claim every sounding in @pitches {
    if sounding is some(pitch) { @shape is not none and names_a_chord_with(@name, pitch) }
  }

pub spec fn names_a_chord_with(name: Str, pitch: Pitch) -> Bool {
  opaque

  chords.parse(name) is some(chord) and chord.has(pitch % 12)
}

pub fn Step.is_rest(self) -> Bool { @name == bars.rest }

// A rest is silent on purpose, and any other silent step is marked as a mistake.
pub fn Step.is_marked(self) -> Bool { @shape is none and not @is_rest() }

pub fn Song.is_pinned(self, step: Step) -> Bool {
  step.shape is some(shape) and @pins.get(step.name) == shape.tab(@setup.capo)
}

// A step's shape keeps the rules for the chord that it names. It's silent only if none was found.
spec fn is_faithful(step: Step, setup: Setup) -> Bool {
  chord = chords.parse(step.name) else return step.chord is none and step.shape is none
  step.chord == chord and match step.shape {
    some(shape) => keeps_the_rules(shape, chord, setup)
    none => search.candidates(chord, setup).is_empty()
  }
}

spec fn sounds_its_shape(step: Step, setup: Setup) -> Bool {
  every string in 0..string_count { step.pitches[string] == step.shape?.pitch(string, setup) }
}

// A pin is followed whenever it can be played, and so is one that was taken from Your own shape.
spec fn keeps_its_pin(step: Step, setup: Setup, pins: Pins) -> Bool {
  if step.chord is some(chord)
      and pins.get(step.name) is some(tab)
      and (search.can_play(tab, chord, setup) or search.is_found(tab, chord, setup)) {
    step.shape?.tab(setup.capo) == tab
  }
}

// The search's claims can be used only where it's known to return.
spec fn may_choose(name: Str, choice: Candidate?, setup: Setup, pins: Pins) -> Bool {
  opaque

  found = search_for(name, pins.get(name), setup)
  search_for(name, pins.get(name), setup) returns _
    and if choice is some(chosen) { found.has(chosen) } else { found.is_empty() }
}

spec fn is_way_to_play(names: [Text], way: [Candidate?], setup: Setup, pins: Pins) -> Bool {
  way.size == names.size
    and every at in 0..names.size { may_choose(names[at], way[at], setup, pins) }
}

// The steps have the shapes of `way`, and no other way to play the song takes less effort and
// movement.
spec fn is_easiest(
  steps: [Step],
  way: [Candidate?],
  names: [Text],
  setup: Setup,
  pins: Pins,
) -> Bool {
  is_way_to_play(names, way, setup, pins)
    and steps.size == way.size
    and (every at in 0..way.size { steps[at].shape == way[at]?.shape })
    and every other: List<Candidate?> {
      if is_way_to_play(names, other, setup, pins) { lineup.cost(way) <= lineup.cost(other) }
    }
}

pub fn arrange(names: [Text], setup: Setup, pins: Pins, catalog: Catalog) -> List<Step> {
  claim result.size == names.size and every at in 0..names.size { result[at].name == names[at] }
  claim every step in result { is_faithful(step, setup) and sounds_its_shape(step, setup) }
  claim every step in result { keeps_its_pin(step, setup, pins) }
  claim any way: List<Candidate?> { is_easiest(result, way, names, setup, pins) }

  options = options_for_each(names, setup, pins, catalog)
  way = lineup.easiest(options)
  prove is_way_to_play(names, way, setup, pins)
  prove every other: List<Candidate?> {
    if is_way_to_play(names, other, setup, pins) { lineup.is_lineup(options, other) }
  }

  steps = List.filled_by(names.size, at => step_for(names[at], way[at], setup, pins))
  prove is_easiest(steps, way, names, setup, pins)  // This is the way that the last claim asks for.
  steps
}

fn step_for(name: Str, choice: Candidate?, setup: Setup, pins: Pins) -> Step {
  proved require may_choose(name, choice, setup, pins)
  claim result.name == name and result.shape == choice?.shape
  claim is_faithful(result, setup) and sounds_its_shape(result, setup)
  claim keeps_its_pin(result, setup, pins)

  shape = choice?.shape
  pitches = all_strings.map(string => shape?.pitch(string, setup))
  prove every string in 0..string_count {
    if pitches[string] is some(pitch) { names_a_chord_with(name, pitch) }
  } by {
    is_in_its_chord(name, choice, setup, pins, string)
  }

  Step { name, chord: chords.parse(name), shape, pitches }
}

proof fn is_in_its_chord(
  name: Str,
  choice: Candidate?,
  setup: Setup,
  pins: Pins,
  string: StringIndex,
) {
  require may_choose(name, choice, setup, pins)
  claim if choice?.shape.pitch(string, setup) is some(pitch) { names_a_chord_with(name, pitch) }

  if choice is some(chosen) and chords.parse(name) is some(chord) {
    prove keeps_the_rules(chosen.shape, chord, setup)
  }
}

spec fn are_shapes_for(name: Str, candidates: [Candidate], setup: Setup, pins: Pins) -> Bool {
  candidates.is_empty() == may_choose(name, none, setup, pins) and every candidate: Candidate {
    candidates.has(candidate) == may_choose(name, candidate, setup, pins)
  }
}

// Songs repeat their chords, so each name is searched for only once.
fn options_for_each(
  names: [Text],
  setup: Setup,
  pins: Pins,
  catalog: Catalog,
) -> List<List<Candidate>> {
  claim result.size == names.size
  claim every at in 0..names.size { are_shapes_for(names[at], result[at], setup, pins) }

  var options = List<List<Candidate>>()
  for at, name in names {
    options.push(match names[..at].find(name) {
      some(earlier) => options[earlier]
      none => catalog.candidates(name, pins.get(name), setup)
    })
  }

  options
}
