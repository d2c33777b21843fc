// Remembers what the search has found, so that typing a chord doesn't search for all the others
// again.
import ./chords
import ./search { Candidate }
import ./setup { Setup }

pub type Catalog { setup: Setup, found: Map<Text, List<Candidate>> }
  claim every name, candidates in @found { candidates == search_for(name, @setup) }

pub fn Catalog.new() -> Catalog { Catalog { setup: Setup {}, found: Map() } }

pub fn Catalog.candidates(self, name: Str, setup: Setup) -> List<Candidate> {
  claim result == search_for(name, setup)

  if setup == @setup and @found.get(name) is some(candidates) { return candidates }
  search_for(name, setup)
}

// A catalog of just these names, which keeps it from growing without end.
pub fn Catalog.updated(self, names: [Text], setup: Setup) -> Catalog {
  var found = Map<Text, List<Candidate>>()
  for name in names {
    if not found.has(name) { found[name] = @candidates(name, setup) }
  }

  Catalog { setup, found }
}

pub fn search_for(name: Str, setup: Setup) -> List<Candidate> {
  claim if chords.parse(name) is some(chord) {
    result == search.candidates(chord, setup)
  } else {
    result.is_empty()
  }

  search.candidates(chords.parse(name) else return [], setup)
}

test "what was found for one setup isn't given for another" {
  catalog = Catalog().updated(["C"], Setup {})
  expect catalog.candidates("C", Setup {})[0].shape.tab(0) == "x 3 2 0 1 0"
  expect catalog.candidates("C", Setup { capo: 3 })[0].shape.tab(3) == "x 0 2 2 2 0"
}
