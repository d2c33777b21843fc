// Reads a shape that the player has typed, or says why it can't be pinned.
import unicode
import ./catalog { Catalog }
import ./chords { Chord }
import ./fingering { Frets }
import ./notes { Pitch }
import ./rules { fewest_strings }
import ./search
import ./setup { Setup, all_strings, last_fret, string_count }
import ./shapes { Fret, Shape }
import ./song { Pins }

pub data Refusal { sentence: Text }

// It's counted from the capo, and may be past the end of the neck. A muted string has none.
type TypedFret = Int where 0 <= it <= 99

// The tab to pin. The search that follows pins is the judge of it, so it isn't then set aside.
pub fn pin_for(text: Str, chord: Chord, setup: Setup) -> Text {
  claim if succeeds { read_frets(text) returns frets and result == tab_of(frets) }
  claim if succeeds { search.is_found(result, chord, setup) }
  claim if read_frets(text) returns frets and search.can_play(tab_of(frets), chord, setup) {
    succeeds
  }

  typed = read_frets(text)
  tab = tab_of(typed)
  if search.with_tab(tab, chord, setup).is_empty() {
    fail Refusal { sentence: why_unplayable(typed, chord, setup) }
  }

  tab
}

fn tab_of(typed: [TypedFret?]) -> Text {
  typed.map(held => if held is some(fret) { "{fret}" } else { "x" }).join(" ")
}

fn read_frets(text: Str) -> List<TypedFret?> {
  claim if succeeds { result.size == string_count }

  var typed = List<TypedFret?>()
  for mark in marks_in(text) {
    if mark is "x" | "X" {
      typed.push(none)
    } else {
      typed.push(number_in(mark)
        else fail Refusal { sentence: "“{mark}” isn’t a fret, so use a number, 0 for open or x." })
    }
  }

  if typed.size != string_count { fail Refusal { sentence: why_not_six(typed.size) } }
  typed
}

// If she has put spaces between the frets, each word is one, so "x 3 2 0 10" is only five.
// Otherwise none has two digits, and each character is one.
fn marks_in(text: Str) -> List<Text> {
  words = unicode.words(text).map(word => "{word}")
  highest = if words.size == string_count { 99 } else { last_fret }
  is_spaced =
    words.all(word => word is "x" | "X" or (number_in(word) is some(fret) and fret <= highest))
  if is_spaced { words } else { words.join("").chars.list().map(character => "{character}") }
}

// "07" is two frets, and "+7" and "-0" are none.
fn number_in(mark: Str) -> TypedFret? {
  fret = try TypedFret.of(try mark.to_int())
  if "{fret}" == mark { fret } else { none }
}

table why_not_six(count: Int) -> Text {
  0     => "Type six frets, one for each string."
  1..=5 => "That’s only {count.with_noun("fret", "frets")}, and each of the six strings needs one."
  else  => "That’s {count} frets for six strings, so leave some out, or put spaces between all six."
}

fn why_unplayable(typed: [TypedFret?], chord: Chord, setup: Setup) -> Text {
  var frets: Frets = [none; string_count]
  for string, held in typed {
    fret = held else continue
    frets[string] = Fret.of(setup.capo + fret)
      else return "Fret {fret} is too high, since the neck ends {last_fret - setup.capo} frets above the {if setup.capo == 0 { "nut" } else { "capo" }}."
  }

  why_not_the_chord(frets, chord, setup) else why_not_held(frets, setup)
}

fn why_not_the_chord(frets: Frets, chord: Chord, setup: Setup) -> Text? {
  var pitches = List<Pitch>()
  for string in all_strings {
    pitch = setup.tuning[string] + (frets[string] else continue)
    if not chord.has(pitch % 12) {
      return "String {string_count - string} would play {notes.usual_name(pitch)}, which isn’t in this chord."
    }

    pitches.push(pitch)
  }

  if pitches.size < fewest_strings {
    return "A shape has to sound at least {fewest_strings} strings."
  }

  for tone in chord.tones {
    if tone.is_essential and not pitches.any(pitch => pitch % 12 == tone.note.pitch_class()) {
      return "No string would play {tone.note.name()}, which this chord needs."
    }
  }

  if chord.bass is some(bass) and pitches.min().map(pitch => pitch % 12) != bass.pitch_class() {
    return "The lowest note has to be this chord’s bass, {bass.name()}."
  }

  none
}

fn why_not_held(frets: Frets, setup: Setup) -> Text {
  pressed = frets.filter_map(held => held).filter(fret => fret > setup.capo)
  if pressed.min() is some(lowest)
      and pressed.max() is some(highest)
      and highest - lowest >= setup.reach {
    return "That covers {highest - lowest + 1} frets, and your reach is {setup.reach}."
  }

  if not setup.allows_barres
      and fingering.finger(frets, Setup { ..setup, allows_barres: true }) is not none {
    return "That needs a barre, and barres are off."
  }

  "Four fingers can’t hold all of those frets."
}

// The rest is the proof that a typed shape is played as it was typed.

// Once it's pinned, each chord of that name has just those frets, and never others like them.
pub proof fn is_played_as_typed(
  text: Str,
  names: [Text],
  at: Int,
  setup: Setup,
  pins: Pins,
  catalog: Catalog,
) {
  require 0 <= at < names.size
  claim if chords.parse(names[at]) is some(chord)
      and pin_for(text, chord, setup) returns tab
      and pins.get(names[at]) == tab
      and song.arrange(names, setup, pins, catalog) returns steps {
    read_frets(text) returns typed
      and steps[at].shape is some(shape)
      and has_frets(shape, typed, setup)
  }

  if read_frets(text) returns typed
      and song.arrange(names, setup, pins, catalog) returns steps
      and steps[at].shape is some(shape)
      and shape.tab(setup.capo) == tab_of(typed) {
    no_other_frets_share_a_tab(shape, typed, setup)
  }
}

spec fn has_frets(shape: Shape, typed: [TypedFret?], setup: Setup) -> Bool {
  typed.size == string_count and every string in 0..string_count {
    if typed[string] is some(fret) {
      not shape.is_muted[string] and shape.fret(string, setup.capo) == setup.capo + fret
    } else {
      shape.is_muted[string]
    }
  }
}

proof fn no_other_frets_share_a_tab(shape: Shape, typed: [TypedFret?], setup: Setup) {
  require typed.size == string_count and shape.tab(setup.capo) == tab_of(typed)
  claim has_frets(shape, typed, setup)

  spec held = all_strings.map(string => if shape.is_muted[string] {
    "x"
  } else {
    "{shape.fret(string, setup.capo) - setup.capo}"
  })

  spec asked = typed.map(it => if it is some(fret) { "{fret}" } else { "x" })
  splits_again(held)
  splits_again(asked)
  prove every string in 0..string_count { held[string] == asked[string] }
}

// Splitting a tab at its spaces gives back the marks that were joined.
proof fn splits_again(marks: [Text]) {
  require marks.size == 6 and every mark in marks { not mark.has(' ') }
  claim every at in 0..6 { marks.join(" ").bytes.parts(' ').get(at) == marks[at].bytes }
}
