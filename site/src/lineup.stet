// Chooses the shapes for a song in which some chords have none. The hand passes over those, from
// the shape before to the shape after.
import ./comfort { movement }
import ./route { cost_from, is_route }
import ./search { Candidate }

// A lineup has one of each chord's candidates, or none for a chord that has none.
pub spec fn is_lineup(chords: [List<Candidate>], lineup: [Candidate?]) -> Bool {
  lineup.size == chords.size and every at in 0..chords.size {
    if lineup[at] is some(chosen) { chords[at].has(chosen) } else { chords[at].is_empty() }
  }
}

// The effort of each shape, and the movement from each to the next.
pub spec fn cost(lineup: [Candidate?]) -> Int { cost_of(held(lineup), 0) }

spec fn held(lineup: [Candidate?]) -> [Candidate] { lineup.filter_map(chosen => chosen) }

spec fn cost_of(shapes: [Candidate], at: Int) -> Int {
  require 0 <= at <= shapes.size
  decreases shapes.size - at

  if at == shapes.size { return 0 }
  if at + 1 == shapes.size { return shapes[at].effort }
  shapes[at].effort + movement(shapes[at].shape, shapes[at + 1].shape) + cost_of(shapes, at + 1)
}

pub fn easiest(chords: [List<Candidate>]) -> List<Candidate?> {
  claim is_lineup(chords, result)
  claim every other: List<Candidate?> {
    if is_lineup(chords, other) { cost(result) <= cost(other) }
  }

  playable = chords.filter(candidates => not candidates.is_empty())
  picks = route.easiest(playable)
  var lineup = List<Candidate?>(), picked = 0
  for at, candidates in chords {
    // Each chord so far that has shapes has taken the route's next pick.
    invariant picked == with_shapes(chords[..at]).size and picked == held(lineup).size

    // So the shapes that are held are the start of that route.
    invariant follows(held(lineup), playable, picks)

    if candidates.is_empty() {
      lineup.push(none)
    } else {
      proof keeps_its_place(chords, at)
      lineup.push(candidates[picks[picked]])
      picked += 1
    }
  }

  proof costs_agree(held(lineup), playable, picks, 0)
  prove every other: List<Candidate?> {
    if is_lineup(chords, other) { cost_from(playable, picks, 0) <= cost(other) }
  } by {
    if is_lineup(chords, other) { is_never_cheaper(chords, other, picks) }
  }

  lineup
}

// The rest is the proof. Without its silent chords, a lineup is a route that costs the same.

spec fn with_shapes(chords: [List<Candidate>]) -> [List<Candidate>] {
  chords.filter(candidates => not candidates.is_empty())
}

spec fn follows(shapes: [Candidate], chords: [List<Candidate>], picks: [Int]) -> Bool {
  is_route(chords, picks)
    and shapes.size <= chords.size
    and every at in 0..shapes.size { shapes[at] == chords[at][picks[at]] }
}

spec fn route_of(chords: [List<Candidate>], lineup: [Candidate?], count: Int) -> [Int] {
  require is_lineup(chords, lineup) and 0 <= count <= chords.size
  decreases count

  if count == 0 { return [] }
  before = route_of(chords, lineup, count - 1)
  chosen = lineup[count - 1] else return before
  before + [chords[count - 1].find(chosen) else 0]
}

proof fn follows_its_route(chords: [List<Candidate>], lineup: [Candidate?], count: Int) {
  require is_lineup(chords, lineup) and 0 <= count <= chords.size
  decreases count
  claim held(lineup[..count]).size == with_shapes(chords[..count]).size
  claim follows(
    held(lineup[..count]),
    with_shapes(chords[..count]),
    route_of(chords, lineup, count),
  )

  if count > 0 { follows_its_route(chords, lineup, count - 1) }
}

proof fn keeps_its_place(chords: [List<Candidate>], at: Int) {
  require 0 <= at < chords.size and not chords[at].is_empty()
  claim with_shapes(chords).get(with_shapes(chords[..at]).size) == chords[at]
}

proof fn costs_agree(shapes: [Candidate], chords: [List<Candidate>], picks: [Int], at: Int) {
  require shapes.size == chords.size and follows(shapes, chords, picks) and 0 <= at <= chords.size
  decreases chords.size - at
  claim cost_of(shapes, at) == cost_from(chords, picks, at)

  if at < chords.size { costs_agree(shapes, chords, picks, at + 1) }
}

proof fn is_never_cheaper(chords: [List<Candidate>], lineup: [Candidate?], picks: [Int]) {
  require is_lineup(chords, lineup) and is_route(with_shapes(chords), picks)
  require every other: List<Int> {
    if is_route(with_shapes(chords), other) {
      cost_from(with_shapes(chords), picks, 0) <= cost_from(with_shapes(chords), other, 0)
    }
  }

  claim cost_from(with_shapes(chords), picks, 0) <= cost(lineup)

  follows_its_route(chords, lineup, chords.size)
  costs_agree(held(lineup), with_shapes(chords), route_of(chords, lineup, chords.size), 0)
}
