import ./samples { chord }
import ./setup { Capo, Reach, Tuning }

fn easiest(names: Str, setup: Setup = Setup {}) -> Text {
  names.words()
    .list()
    .map(name => {
      candidates(chord(name), setup).first().map(it => it.shape.tab(setup.capo).replace(" ", ""))
        else "none"
    })
    .join(" ")
}

test "standard tuning gives the shapes in a chord book" {
  expect easiest("C A G E D") == "x32010 x02220 320003 022100 xx0232"
  expect easiest("Am Em Dm") == "x02210 022000 xx0231"
  expect easiest("F Bm F#m Gm C#m") == "133211 x24432 244222 355333 x46654"
  expect easiest("A7 B7 C7 D7 E7 G7") == "x02020 x21202 x32310 xx0212 020100 320001"
  expect easiest("Cmaj7 Am7 Dsus4 Asus2 G5") == "x32000 x02010 xx0233 x02200 355xxx"
  expect easiest("C/G G/B Cadd9") == "332010 x20003 x32030"
}

test "an open tuning needs no fingers for its own chord, and one for other major chords" {
  open_d = Setup { tuning: [38, 45, 50, 54, 57, 62], reach: 1 }
  expect easiest("D G A", setup: open_d) == "000000 555555 777777"
}

test "a capo turns flat keys into open shapes" {
  expect easiest("Eb Bb", setup: Setup { capo: 3 }) == "x32010 320003"
}

test "some chords have no shape" {
  expect easiest("C13b9#9#11") == "none"
  expect easiest("Cdim7", setup: Setup { reach: 1 }) == "none"
  expect easiest("Cdim7", setup: Setup { reach: 2 }) != "none"
}

// Tries every way to put four fingertips within reach, with no help from the code under test.
fn fingertips_can_play(notes: [Int], setup: Setup) -> Bool {
  for position in setup.capo + 1..=14 {
    var choices: List<List<(Int, Bool)>> = [[]]
    for open in setup.tuning {
      var options: List<(Int, Bool)> = [((open + setup.capo) % 12, false)]
      for fret in position..min(position + setup.reach, 15) {
        options.push(((open + fret) % 12, true))
      }

      options.retain(option => notes.has(option.0))
      choices.append(choices.flat_map(choice => options.map(option => choice + [option])))
    }

    for choice in choices {
      is_whole = notes.all(note => choice.any(it => it.0 == note))
      if is_whole and choice.count(it => it.1) <= 4 { return true }
    }
  }

  false
}

test "in any tuning, a shape is found if there is one" (tuning: Tuning, capo: Capo, reach: Reach) {
  setup = Setup { tuning, capo, reach, allows_barres: false }
  expect candidates(chord("Am"), setup).is_empty() != fingertips_can_play([9, 0, 4], setup)
  expect candidates(chord("Bm7b5"), setup).is_empty() != fingertips_can_play([11, 2, 5, 9], setup)
}
