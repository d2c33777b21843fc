// Songs, shapes from a chord book, and a plain model of a hand, for the tests to share.
import ./chords { Chord }
import ./fingering { Frets }
import ./setup { Setup }
import ./shapes { Press, Shape }

pub const harbor = """
  # Harbor
  [Verse]
  Am F x2
  > A day by the sea
  [Chorus] x2
  | C G | F / / G |
  [verse]
  [Chorus]
  """

// Copy link made this for Am F C G, before songs had a rhythm.
pub const old_song = `{"line":"Am F C G","setup":{"tuning":[40,45,50,55,59,64],"capo":0,"reach":4,"allows_barres":true},"pins":{}}`

pub fn chord(name: Str) -> Chord { chords.parse(name) else panic("that isn't a chord") }

pub fn tip(fret: Int, string: Int) -> Press { Press { fret, first: string, last: string } }

pub fn open_c() -> Shape {
  Shape {
    fingers: [tip(1, 4), tip(2, 2), tip(3, 1), none],
    is_muted: [true, false, false, false, false, false],
  }
}

pub fn barred_f() -> Shape {
  Shape {
    fingers: [Press { fret: 1, first: 0, last: 5 }, tip(2, 3), tip(3, 1), tip(3, 2)],
    is_muted: [false; 6],
  }
}

// Tries every place for every finger, with no help from the code under test.
pub fn fingers_can_hold(frets: Frets, setup: Setup) -> Bool {
  var places = List<Press>()
  for fret in setup.capo + 1..=14 {
    if not frets.has(fret) { continue }
    for first in 0..6 {
      for last in first..if setup.allows_barres { 6 } else { first + 1 } {
        place = Press { fret, first, last }
        if fits_among(place, frets) { places.push(place) }
      }
    }
  }

  can_finish([], places, frets, setup)
}

fn fits_among(place: Press, frets: Frets) -> Bool {
  under = frets[place.first..=place.last]
  beyond = frets[place.last + 1..]
  lain_over = beyond[..(beyond.find(none) else beyond.size)]
  under.has(place.fret)
    and under.all(fret => (fret else 0) >= place.fret)
    and (under.size == 1 or lain_over.all(fret => (fret else 0) >= place.fret))
}

// `hand` has the fingers that have been placed or lifted so far.
fn can_finish(hand: [Press?], places: [Press], frets: Frets, setup: Setup) -> Bool {
  if hand.size == 4 {
    return [0, 1, 2, 3, 4, 5].all(string => {
      fret = frets[string] else setup.capo
      fret == setup.capo
        or hand.any(held => held is some(it) and it.fret == fret and it.first <= string <= it.last)
    })
  }

  if can_finish(hand + [none], places, frets, setup) { return true }
  if hand is [_, _, some(ring)] and ring.first < ring.last { return false }
  places.any(place => {
    if hand.size == 1 and place.first < place.last { return false }
    farther = places.filter(it => (it.fret, it.first) > (place.fret, place.last))
    can_finish(hand + [some(place)], farther, frets, setup)
  })
}
