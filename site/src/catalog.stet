// Remembers what the search has found, so that typing a chord doesn't search for all the others
// again.
import ./chords
import ./search { Candidate }
import ./setup { Setup }
import ./song { Pins }

// The key is a name, and its pin.
pub type Catalog { setup: Setup, found: Map<(Text, Text?), List<Candidate>> }
  claim every key, candidates in @found {
    search_for(key.0, key.1, @setup) returns _ and candidates == search_for(key.0, key.1, @setup)
  }

pub fn Catalog.new() -> Catalog { Catalog { setup: Setup {}, found: Map() } }

pub fn Catalog.candidates(self, name: Str, pin: Text?, setup: Setup) -> List<Candidate> {
  claim search_for(name, pin, setup) returns _ and result == search_for(name, pin, setup)

  if setup == @setup and @found.get((name, pin)) is some(candidates) { return candidates }
  search_for(name, pin, setup)
}

// A catalog of just these names, which keeps it from growing without end.
pub fn Catalog.updated(self, names: [Text], setup: Setup, pins: Pins) -> Catalog {
  var found = Map<(Text, Text?), List<Candidate>>()
  for name in names {
    pin: Text? = pins.get(name)
    if not found.has((name, pin)) { found[(name, pin)] = @candidates(name, pin, setup) }
  }

  Catalog { setup, found }
}

// The shapes to choose from: the pinned one, or the easiest if there's no pin that can be played.
pub fn search_for(name: Str, pin: Text?, setup: Setup) -> List<Candidate> {
  claim if chords.parse(name) is some(chord) {
    if pin is some(tab) and not search.with_tab(tab, chord, setup).is_empty() {
      result == search.with_tab(tab, chord, setup)
    } else {
      result == search.candidates(chord, setup)
    }
  } else {
    result.is_empty()
  }

  chord = chords.parse(name) else return []
  if pin is some(tab) {
    pinned = search.with_tab(tab, chord, setup)
    if not pinned.is_empty() { return pinned }
  }

  search.candidates(chord, setup)
}

test "what was found for one setup or pin isn't given for another" {
  catalog = Catalog().updated(["C"], Setup {}, Map())
  expect catalog.candidates("C", none, Setup {})[0].shape.tab(0) == "x 3 2 0 1 0"
  expect catalog.candidates("C", none, Setup { capo: 3 })[0].shape.tab(3) == "x 0 2 2 2 0"
  expect catalog.candidates("C", "x 3 5 5 5 3", Setup {})[0].shape.tab(0) == "x 3 5 5 5 3"
}
