import random
import ./catalog { Catalog }
import ./samples { chord, fingers_can_hold }
import ./song

// The tab that would be pinned, or else the sentence that she'd see.
fn answer(name: Str, text: Str, setup: Setup = Setup {}) -> Text {
  pin_for(text, chord(name), setup) catch refusal { refusal.sentence }
}

test "spaces are optional, and x may be a capital" {
  text = each("x7678x", "x 7 6 7 8 x", " X 7  6\t7 8\u{a0}X ", "x76 78X", "x 7 6 78 x")
  expect answer("E7#9", text) == "x 7 6 7 8 x"
  expect answer("C", each("x32010", "x3 20 10", "x32 010")) == "x 3 2 0 1 0"
}

test "frets of two digits need spaces, and are never taken for two frets" {
  expect answer("D", "10 12 12 11 10 10") == "10 12 12 11 10 10"
  expect answer("D", each("101212111010", "10 12 12 11 1010")).starts_with("That’s 12 frets")
  expect answer("C", "x 3 2 0 10").starts_with("That’s only 5 frets")
  expect answer("D", "10 12 12").starts_with("That’s only 3 frets")
  expect answer("E7#9", "x 07 6 7 8 x").starts_with("That’s 7 frets")
}

test "text that isn't six frets is refused" {
  expect answer("E7#9", each("", "  ")) == "Type six frets, one for each string."
  expect answer("E7#9", "7") == "That’s only 1 fret, and each of the six strings needs one."
  expect answer("E7#9", "x7678xx").starts_with("That’s 7 frets for six strings")
  expect answer("E7#9", "x 7 6 7 8 {"9".repeat(30)}").starts_with("That’s 35 frets")
  for (last, stray) in [
    ("q", "q"), ("-1", "-"), ("-0", "-"), ("+0", "+"), ("0.", "."), ("🎸", "🎸"),
  ] {
    expect answer("E7#9", "x 7 6 7 8 {last}").starts_with("“{stray}” isn’t a fret")
  }
}

test "a shape that isn't the chord is refused" {
  expect answer("E7#9", "x7677x") == "String 2 would play F♯, which isn’t in this chord."
  expect answer("E7#9", "x767xx") == "No string would play F♯♯, which this chord needs."
  expect answer("E5", each("02xxxx", "xxxxxx")) == "A shape has to sound at least 3 strings."
  expect answer("C/G", "x32010") == "The lowest note has to be this chord’s bass, G."
}

test "so is one that her hand can't hold, or that's past the end of the neck" {
  expect answer("C", "x 3 2 0 1 0", setup: Setup { reach: 2 })
    == "That covers 3 frets, and your reach is 2."
  expect answer("F", "133211", setup: Setup { allows_barres: false })
    == "That needs a barre, and barres are off."
  expect answer("G", "325433", setup: Setup { allows_barres: each(true, false) })
    == "Four fingers can’t hold all of those frets."
  expect answer("E", "12 14 14 13 12 12") == "12 14 14 13 12 12"
  expect answer("F", "13 15 15 14 13 13")
    == "Fret 15 is too high, since the neck ends 14 frets above the nut."
  expect answer("F", "12 14 14 13 12 12", setup: Setup { capo: 1 })
    == "Fret 14 is too high, since the neck ends 13 frets above the capo."
}

type Six = [TypedFret?; 6]

test "any six frets read back as they were typed" (frets: Six, gaps: [Bool; 6]) {
  needs_spaces = frets.any(fret => (fret else 0) > 9)
  var text = ""
  for string, fret in frets {
    text += (fret.map(it => "{it}") else "x") + if needs_spaces or gaps[string] { " " } else { "" }
  }

  // Five words that are all frets on the neck are five frets, and likewise for fewer.
  words = text.words().list()
  if words.size < 6
      and words.all(word => word.size == 1 or word is "10" | "11" | "12" | "13" | "14") {
    expect read_frets(text) fails Refusal { .. }
  } else {
    expect read_frets(text) == frets
  }
}

// A plain model for Am7, whose notes are A, C, E and G, and which can do without its E.
fn is_playable_am7(frets: Frets, setup: Setup) -> Bool {
  sounded =
    all_strings.filter_map(string => frets[string].map(it => (setup.tuning[string] + it) % 12))
  pressed = frets.filter_map(held => held).filter(fret => fret != setup.capo)
  sounded.all(note => note is 9 | 0 | 4 | 7)
    and [9, 0, 7].all(note => sounded.has(note))
    and pressed.all(low => pressed.all(high => high - low + 1 <= setup.reach))
    and fingers_can_hold(frets, setup)
}

test "just the shapes that keep the rules are taken, and the song then has those very frets" {
  set_time_limit(120s)
  setup = each(Setup {}, Setup { capo: 3, reach: 3, allows_barres: false })
  var dice = random.new(1), taken = 0
  for _ in 0..300 {
    var frets: Frets = [none; 6], text = ""
    position = setup.capo + dice.below(12 - setup.capo)
    for string in all_strings {
      near = [setup.capo, position, position + 1, position + 2, position + 3]
      fitting = near.filter(fret => (setup.tuning[string] + fret) % 12 is 9 | 0 | 4 | 7)
      frets[string] = if dice.below(30) == 0 {
        position
      } else {
        fitting.get(dice.below(fitting.size + 1))
      }

      text += frets[string].map(fret => "{fret - setup.capo} ") else "x "
    }

    tab = pin_for(text, chord("Am7"), setup) catch _ {
      expect (text, is_playable_am7(frets, setup)) == (text, false)
      continue
    }

    steps = song.arrange(["Am7"], setup, Map.of([tab], it => ("Am7", it)), Catalog())
    expect is_playable_am7(frets, setup)
    expect steps[0].shape.map(shape => fingering.frets_of(shape, setup.capo)) == frets
    taken += 1
  }

  expect 20 < taken < 280
}

test "a shape that breaks several rules gets the sentence for just one" {
  (name, text, sentence) = each(
    ("C7/G", "15 1 x x x x", "Fret 15 is too high, since the neck ends 14 frets above the nut."),
    ("C7/G", "1xxxxx", "String 6 would play F, which isn’t in this chord."),
    ("C7/G", "33xxxx", "A shape has to sound at least 3 strings."),
    ("C7/G", "x32010", "No string would play B♭, which this chord needs."),
    ("C7/G", "x35353", "The lowest note has to be this chord’s bass, G."),
    ("F7", "131211", "That covers 3 frets, and your reach is 2."),
  )
  expect answer(name, text, setup: Setup { reach: 2, allows_barres: false }) == sentence
}

test "the well-known shapes that README.md says can't be typed are refused" {
  (name, text) = each(("F", "1x3211"), ("E13", "x76779"))
  expect answer(name, text) == "Four fingers can’t hold all of those frets."
  expect answer("C5", "x35xxx") == "A shape has to sound at least 3 strings."
}
