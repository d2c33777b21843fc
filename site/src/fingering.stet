// Works out which fingers should hold a given set of frets.
import ./setup { Capo, Setup, StringIndex, all_strings, string_count }
import ./shapes { Fingers, Fret, Press, Shape, finger_count }

// The fret that each string should sound from, or none to mute it. An open string has the capo's.
pub type Frets = [Fret?; string_count]

pub fn frets_of(shape: Shape, capo: Capo) -> Frets {
  claim every string in 0..string_count {
    result[string] == if shape.is_muted[string] { none } else { some(shape.fret(string, capo)) }
  }

  var frets: Frets = [none; string_count]
  for string in all_strings {
    if not shape.is_muted[string] { frets[string] = shape.fret(string, capo) }
  }

  frets
}

// The least strained way to hold these frets, or none if a hand can't.
pub fn finger(frets: Frets, setup: Setup) -> Shape? {
  hands = ways_to_press(frets, setup).flat_map(presses => hands_for(presses))
  fingers = try hands.filter(hand => can_flatten(hand)).min_by(hand => strain(hand))
  var shape = Shape { fingers, is_muted: [false; string_count] }
  for string in all_strings { shape.is_muted[string] = frets[string] is none }
  shape
}

// Each way lists its presses as fingers take them: up the neck, and from thick strings to thin.
fn ways_to_press(frets: Frets, setup: Setup) -> List<List<Press>> {
  var tips = List<Press>()
  for string in all_strings {
    if frets[string] is some(fret) and fret > setup.capo {
      tips.push(Press { fret, first: string, last: string })
    }
  }

  tips.sort_by(tip => tip.fret)
  var ways: List<List<Press>> = [tips]
  if not setup.allows_barres { return ways }

  for tip in tips {
    barre = barre_from(tip, frets) else continue
    ways.append(ways.filter(way => way.has(tip)).map(way => with_barre(way, barre)))
  }

  ways
}

// Lays a fingertip flat toward the thin strings, as far as it has notes to hold. It can't lie over
// a string that has to sound from a lower fret, or that has to stay quiet.
fn barre_from(tip: Press, frets: Frets) -> Press? {
  var last: StringIndex = tip.first
  for string in tip.first + 1..string_count {
    fret = frets[string] else break
    if fret < tip.fret { return none }
    if fret == tip.fret { last = string }
  }

  if last > tip.first { Press { ..tip, last } } else { none }
}

fn with_barre(presses: [Press], barre: Press) -> List<Press> {
  presses.filter_map(press => {
    if press.fret != barre.fret or not barre.covers(press.first) { return some(press) }
    if press.first == barre.first { some(barre) } else { none }
  })
}

// Every way to give the presses to fingers without crossing them. There's none for five presses.
fn hands_for(presses: [Press]) -> List<Fingers> {
  finger_choices(presses.size).map(chosen => {
    var hand: Fingers = [none; finger_count]
    for at, press in presses { hand[chosen[at]] = press }
    hand
  })
}

table finger_choices(count: Int) -> List<List<Int>> {
  0    => [[]]
  1    => [[0], [1], [2]]
  2    => [[0, 1], [0, 2], [0, 3], [1, 2]]
  3    => [[0, 1, 2], [0, 1, 3], [0, 2, 3]]
  4    => [[0, 1, 2, 3]]
  else => []
}

// The other fingers can't arch over a flat one, unless that's the index finger.
fn can_flatten(hand: Fingers) -> Bool {
  is_flat = hand.map(held => held is some(press) and press.is_barre())
  not is_flat[1] and (not is_flat[2] or hand[3] is none)
}

// How hard a hand has to work, in points. An open C has 12, and a barred F has 31.
pub fn strain(hand: Fingers) -> Int {
  var points = 0
  var previous: (Int, Press)? = none
  for finger, held in hand {
    press = held else continue
    points += pressing_strain(finger, press)
    points += match previous {
      some((neighbor, beside)) => spreading_strain(neighbor, beside, finger, press)

      // By the nut, the first finger down may be the one that's already over its fret.
      none => if finger < press.fret <= 3 { 0 } else { 3 * finger }
    }

    previous = (finger, press)
  }

  points
}

fn pressing_strain(finger: Int, press: Press) -> Int {
  if press.is_barre() { 10 + 7 * finger + press.last - press.first } else { [4, 4, 4, 7][finger] }
}

// Fingers rest about a fret apart. They can bunch up more easily than they can stretch, and only
// the index finger stretches well.
fn spreading_strain(lower_finger: Int, lower: Press, higher_finger: Int, higher: Press) -> Int {
  stretch = (higher.fret - lower.fret) - (higher_finger - lower_finger)
  stiffness = if lower_finger == 0 { 10 } else { 30 }
  along = if stretch > 0 { stiffness * stretch * stretch } else { -stretch }
  across = if lower.is_barre() { 0 } else { max((higher.first - lower.first).abs() - 2, 0) }
  along + 2 * across
}
