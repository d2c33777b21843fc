// Turns a line of chord names into the steps that are shown and played.
import json { Json }
import ./catalog { Catalog }
import ./chords { Chord }
import ./route
import ./rules { keeps_the_rules }
import ./search { Candidate }
import ./setup { Setup }
import ./shapes { Shape }

// For a chord's name, the tab of the shape that the player has chosen for it.
pub type Pins = Map<Text, Text>

pub data Song { line: Text, setup: Setup = Setup {}, pins: Pins = Map() }

pub Song is Json

// A step has no chord if its name can't be read. Without a shape it's silent.
pub data Step { name: Text, chord: Chord?, shape: Shape? }

pub fn Song.is_pinned(self, step: Step) -> Bool {
  step.shape is some(shape) and @pins.get(step.name) == shape.tab(@setup.capo)
}

// A step's shape keeps the rules for the chord that it names. It's silent only if none was found.
spec fn is_faithful(step: Step, setup: Setup) -> Bool {
  chord = chords.parse(step.name) else return step.chord is none and step.shape is none
  step.chord == chord and match step.shape {
    some(shape) => keeps_the_rules(shape, chord, setup)
    none => search.candidates(chord, setup).is_empty()
  }
}

pub fn arrange(names: [Text], setup: Setup, pins: Pins, catalog: Catalog) -> List<Step> {
  claim result.size == names.size and every at in 0..names.size { result[at].name == names[at] }
  claim every step in result { is_faithful(step, setup) }

  options = options_for_each(names, setup, pins, catalog)

  // The hand passes over a silent step, from the shape before it to the shape after.
  picks = route.easiest(options.filter(candidates => not candidates.is_empty()))
  var steps = List<Step>(), picked = 0
  for at, name in names {
    invariant every step in steps { is_faithful(step, setup) }

    var shape: Shape? = none
    if not options[at].is_empty() {
      shape = options[at][picks[picked]].shape
      picked += 1
    }

    steps.push(Step { name, chord: chords.parse(name), shape })
  }

  steps
}

spec fn are_shapes_for(name: Str, candidates: [Candidate], setup: Setup) -> Bool {
  chord = chords.parse(name) else return candidates.is_empty()
  candidates.is_empty() == search.candidates(chord, setup).is_empty()
    and every candidate in candidates { keeps_the_rules(candidate.shape, chord, setup) }
}

// Songs repeat their chords, so each name is searched for only once.
fn options_for_each(
  names: [Text],
  setup: Setup,
  pins: Pins,
  catalog: Catalog,
) -> List<List<Candidate>> {
  claim result.size == names.size
  claim every at in 0..names.size { are_shapes_for(names[at], result[at], setup) }

  var options = List<List<Candidate>>()
  for at, name in names {
    invariant options.size == at
    invariant every done in 0..at { are_shapes_for(names[done], options[done], setup) }

    options.push(match names[..at].find(name) {
      some(earlier) => options[earlier]
      none => options_for(name, setup, pins, catalog)
    })
  }

  options
}

// A pin only narrows the choice. One that doesn't suit this setup is ignored.
fn options_for(name: Str, setup: Setup, pins: Pins, catalog: Catalog) -> List<Candidate> {
  claim are_shapes_for(name, result, setup)

  candidates = catalog.candidates(name, setup)
  tab = pins.get(name) else return candidates
  pinned = candidates.filter(candidate => candidate.shape.tab(setup.capo) == tab)
  if pinned.is_empty() { candidates } else { pinned }
}
