import ./rules
import ./samples { fingers_can_hold }
import ./setup { Capo }

// Takes frets as a chord book writes them, and gives the finger that each string sounds from.
fn fingers_for(tab: Str, setup: Setup = Setup {}) -> Text {
  var frets: Frets = [none; 6]
  for string in all_strings { frets[string] = tab[string..string + 1].to_int() }
  shape = finger(frets, setup) else return "impossible"
  all_strings
    .map(string => {
      at = shape.fingers.find_last_where(held => held is some(press) and press.covers(string))
      at.map(index => "{index + 1}") else "-"
    })
    .join("")
}

test "open chords are fingered as in a chord book" {
  expect fingers_for("x32010") == "-32-1-"
  expect fingers_for("320003") == "21---3"
  expect fingers_for("xx0232") == "---132"
  expect fingers_for("022100") == "-231--"
  expect fingers_for("x02220") == "--123-"
  expect fingers_for("x21202") == "-213-4"
  expect fingers_for("000000") == "------"
}

test "so are barre chords" {
  expect fingers_for("133211") == "134211"
  expect fingers_for("244222") == "134111"
  expect fingers_for("x24432") == "-13421"
  expect fingers_for("x32333") == "-21333"
  expect fingers_for("555555") == "111111"
}

test "five notes need a barre, which can't lie over an open string" {
  expect fingers_for("133211", setup: Setup { allows_barres: false }) == "impossible"
  expect fingers_for("133011") == "impossible"
}

test "the capo holds its own fret" {
  expect fingers_for("244322", setup: Setup { capo: 2 }) == "-231--"
}

test "the fingers sound just the frets that were asked for" (wanted: Frets, capo: Capo) {
  var frets = wanted
  for edit fret in frets { fret = fret.map(it => max(it, capo)) }
  shape = finger(frets, Setup { capo }) else {
    expect frets.count(fret => (fret else capo) > capo) > 4
    return
  }

  expect rules.can_be_held(shape, capo)
  for string in all_strings {
    expect frets[string]
      == if shape.is_muted[string] { none } else { some(shape.fret(string, capo)) }
  }
}

// Each string is muted, open or on one of six frets, which is the widest reach. Farther up the neck
// the patterns are the same.
test "every pattern of frets gets a real hand if one can hold it" {
  set_time_limit(240s)
  setup = Setup { allows_barres: each(true, false) }
  for digits in 0..8.pow(string_count) {
    var frets: Frets = [none; string_count]
    for string in all_strings {
      digit = (digits >> (3 * string)) % 8
      if digit < 7 { frets[string] = digit }
    }

    found = finger(frets, setup)
    expect (frets, found is not none) == (frets, fingers_can_hold(frets, setup))
    shape = found else continue
    expect (frets_of(shape, 0), rules.can_be_held(shape, 0)) == (frets, true)
    expect setup.allows_barres or shape.presses().all(press => press.first == press.last)
  }
}
