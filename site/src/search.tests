import ./samples { chord, fingers_can_hold }
import ./setup { Capo, Reach, Tuning }
import ./tunings { NamedTuning }

fn easiest(names: Str, setup: Setup = Setup {}) -> Text {
  names.words()
    .list()
    .map(name => {
      candidates(chord(name), setup).first().map(it => it.shape.tab(setup.capo).replace(" ", ""))
        else "none"
    })
    .join(" ")
}

test "standard tuning gives the shapes in a chord book" {
  expect easiest("C A G E D") == "x32010 x02220 320003 022100 xx0232"
  expect easiest("Am Em Dm") == "x02210 022000 xx0231"
  expect easiest("F Bm F#m Gm C#m") == "133211 x24432 244222 355333 x46654"
  expect easiest("A7 B7 C7 D7 E7 G7") == "x02020 x21202 x32310 xx0212 020100 320001"
  expect easiest("Cmaj7 Am7 Dsus4 Asus2 G5") == "x32000 x02010 xx0233 x02200 355xxx"
  expect easiest("C/G G/B Cadd9") == "332010 x20003 x32030"
}

test "an open tuning needs no fingers for its own chord, and one for other major chords" {
  open_d = Setup { tuning: [38, 45, 50, 54, 57, 62], reach: 1 }
  expect easiest("D G A", setup: open_d) == "000000 555555 777777"
}

test "a capo turns flat keys into open shapes" {
  expect easiest("Eb Bb", setup: Setup { capo: 3 }) == "x32010 320003"
}

test "some chords have no shape" {
  expect easiest("C13b9#9#11") == "none"
  expect easiest("Cdim7", setup: Setup { reach: 1 }) == "none"
  expect easiest("Cdim7", setup: Setup { reach: 2 }) != "none"
}

// Tries every way to put four fingertips within reach, with no help from the code under test.
fn fingertips_can_play(notes: [Int], setup: Setup) -> Bool {
  for position in setup.capo + 1..=14 {
    var choices: List<List<(Int, Bool)>> = [[]]
    for open in setup.tuning {
      var options: List<(Int, Bool)> = [((open + setup.capo) % 12, false)]
      for fret in position..min(position + setup.reach, 15) {
        options.push(((open + fret) % 12, true))
      }

      options.retain(option => notes.has(option.0))
      choices.append(choices.flat_map(choice => options.map(option => choice + [option])))
    }

    for choice in choices {
      is_whole = notes.all(note => choice.any(it => it.0 == note))
      if is_whole and choice.count(it => it.1) <= 4 { return true }
    }
  }

  false
}

test "in any tuning, a shape is found if there is one" (tuning: Tuning, capo: Capo, reach: Reach) {
  setup = Setup { tuning, capo, reach, allows_barres: false }
  expect candidates(chord("Am"), setup).is_empty() != fingertips_can_play([9, 0, 4], setup)
  expect candidates(chord("Bm7b5"), setup).is_empty() != fingertips_can_play([11, 2, 5, 9], setup)
}

// Worked out by hand, with C as 0.
table Sample     | symbol: Str | essential: List<Int> | optional: List<Int> | bass: Int? {
  power          | "E5"        | [4, 11]              | []                  | none
  major          | "F"         | [5, 9, 0]            | []                  | none
  minor          | "G#m"       | [8, 11, 3]           | []                  | none
  seventh        | "Bb7"       | [10, 2, 8]           | [5]                 | none
  diminished     | "Cdim7"     | [0, 3, 6, 9]         | []                  | none
  eleventh       | "C11"       | [0, 10, 5]           | [4, 7, 2]           | none
  five_notes     | "A7#5#9"    | [9, 1, 5, 7, 0]      | []                  | none
  six_notes      | "G13b9#11"  | [7, 11, 5, 8, 1, 4]  | [2]                 | none
  inverted       | "D/F#"      | [2, 6, 9]            | []                  | 6
  over_its_fifth | "Eb9/Bb"    | [3, 7, 10, 1, 5]     | []                  | 10
  added_bass     | "Am7/D"     | [9, 0, 7, 2]         | [4]                 | 2
}

fn Sample.is_sounded_by(self, pitches: [Int]) -> Bool {
  pitches.size >= 3
    and @essential.all(note => pitches.any(pitch => pitch % 12 == note))
    and (@bass is none or @bass == pitches.min().map(pitch => pitch % 12))
}

// Tries muting each string, and every fret of it that has one of the chord's notes.
fn Sample.playable(self, setup: Setup) -> List<Frets> {
  var choices: List<Frets> = [[none; 6]]
  for string, open in setup.tuning {
    for fret in setup.capo..=14 {
      if not (@essential + @optional).has((open + fret) % 12) { continue }
      var added = choices.filter(
        frets => frets[string] is none and frets.all(held => {
          other = held else setup.capo
          min(fret, other) == setup.capo or (fret - other).abs() + 1 <= setup.reach
        })
      )
      for edit frets in added { frets[string] = fret }
      choices.append(added)
    }
  }

  choices.filter(frets => {
    pitches =
      all_strings.filter_map(string => frets[string].map(fret => setup.tuning[string] + fret))
    @is_sounded_by(pitches) and fingers_can_hold(frets, setup)
  })
}

fn expect_the_easiest_of_all(sample: Sample, setup: Setup) {
  named = chord(sample.symbol)
  playable = sample.playable(setup)
  efforts = playable.map(frets => {
    comfort.effort(
      fingering.finger(frets, setup) else panic("no fingering was found"),
      named,
      setup,
    )
  })

  found = candidates(named, setup)
  expect found.map(it => it.effort) == efforts.sorted()[..min(playable.size, 24)]
  held = found.map(it => fingering.frets_of(it.shape, setup.capo))
  expect held.all(frets => playable.has(frets) and held.count(other => other == frets) == 1)
}

test "in any setup, the search gives the easiest 24 of all the shapes that there are" (
  sample: Sample,
  setup: Setup,
) {
  set_time_limit(120s)
  expect_the_easiest_of_all(sample, setup)
}

test "so it does in each named tuning, for every kind of chord" {
  set_time_limit(120s)
  named = NamedTuning.all[each(0..NamedTuning.all.size)]
  (capo, reach) = each((0, 1), (0, 4), (3, 2), (9, 6))
  setup = Setup { tuning: named.pitches, capo, reach, allows_barres: each(true, false) }
  for sample in Sample.all { expect_the_easiest_of_all(sample, setup) }
}
