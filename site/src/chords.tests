// A chord's notes, with brackets round those that may be left out.
fn spelled(name: Str) -> Text {
  chord = parse(name) else return "not a chord"
  chord.tones
    .map(tone => if tone.is_essential { tone.note.name() } else { "({tone.note.name()})" })
    .join(" ")
}

test "triads" {
  expect spelled(each("C", "c", "Cmaj", "CM", "Cmajor")) == "C E G"
  expect spelled(each("Am", "am", "Amin", "A-")) == "A C E"
  expect spelled("F#") == "F♯ A♯ C♯"
  expect spelled("B♭m") == "B♭ D♭ F"
  expect spelled(each("Bdim", "B°")) == "B D F"
  expect spelled(each("Caug", "C+")) == "C E G♯"
}

test "chords with no third" {
  expect spelled("E5") == "E B"
  expect spelled(each("Dsus2", "Dsus(2)")) == "D E A"
  expect spelled(each("Dsus4", "Dsus", "D4")) == "D G A"
  expect spelled("A7sus4") == "A D (E) G"
  expect spelled("C7no3") == "C G B♭"
}

test "sixths and sevenths" {
  expect spelled("Am6") == "A C (E) F♯"
  expect spelled("G7") == "G B (D) F"
  expect spelled("Em7") == "E G (B) D"
  expect spelled(each("Fmaj7", "FM7", "FΔ", "FΔ7")) == "F A (C) E"
  expect spelled(each("Am(maj7)", "AmM7")) == "A C (E) G♯"
  expect spelled(each("Bm7b5", "Bø", "Bm7-5")) == "B D F A"
  expect spelled("Cdim7") == "C E♭ G♭ B♭♭"
}

test "added notes bring no seventh" {
  expect spelled(each("Cadd9", "C(add9)", "C(9)")) == "C E (G) D"
  expect spelled("Amadd9") == "A C (E) B"
  expect spelled("C2") == "C D E (G)"
  expect spelled(each("C6/9", "C69")) == "C E (G) A D"
}

test "extended and altered chords" {
  expect spelled("C9") == "C E (G) B♭ D"
  expect spelled("Cmaj9") == "C E (G) B D"
  expect spelled("C11") == "C (E) (G) B♭ (D) F"
  expect spelled("Cm11") == "C E♭ (G) B♭ (D) F"
  expect spelled("G13") == "G B (D) F (A) E"
  expect spelled("E7#9") == "E G♯ (B) D F♯♯"
  expect spelled("C7(b9,#11)") == "C E (G) B♭ D♭ F♯"
  expect spelled("G13b9") == "G B (D) F A♭ E"
  expect spelled(each("C7#5", "Caug7", "C7+", "C+7")) == "C E G♯ B♭"
}

test "a slash names the bass, which joins the chord" {
  expect spelled("D/F#") == "D F♯ A"
  expect parse("D/F#")?.bass == Note { letter: :f, sharps: 1 }
  expect spelled("Am/G") == "A C E G"
  expect spelled("C7/G") == "C E G B♭"
  expect spelled("C6/9/E") == "C E (G) A D"
}

test "a name that's only partly understood isn't guessed at" {
  expect parse(
    each("", "H7", "Chorus", "bad", "C8", "Cadd", "C/", "C/H", "C/Em", "C7b", "Cm5", "🎸")
  ) is none
}

test "a chord has its root and its bass, and no note twice" (letter: notes.Letter, picks: [u8]) {
  parts = ["#", "b", "m", "maj", "dim", "+", "7", "9", "11", "13", "sus2", "add9", "b5", "#9", "/E"]
  name = letter.symbol + picks[..min(picks.size, 4)].map(pick => parts[pick % parts.size]).join("")
  chord = parse(name) else return
  expect chord.has(chord.root.pitch_class())
    and chord.has((chord.bass else chord.root).pitch_class())
  expect Set.of(chord.tones.map(tone => tone.note.pitch_class())).size == chord.tones.size
}

test "any text can be tried as a name" (text: Text) {
  _ = parse(text)
  _ = parse("C{text}")
}

// The ways to write each kind of chord, and its semitones above the root, as a chord book has them.
// Those in brackets may be left out.
const kinds: List<(Text, Text)> = [
  ("|maj|M|major|Maj|MAJ", "0 4 7"),
  ("m|min|minor|-", "0 3 7"),
  ("dim|°|mb5", "0 3 6"),
  ("aug|+|(#5)", "0 4 8"),
  ("(b5)", "0 4 6"),
  ("5|no3|omit3", "0 7"),
  ("sus2|sus(2)", "0 2 7"),
  ("sus|sus4|4|sus(4)", "0 5 7"),
  ("sus2sus4|sus4add9", "0 2 5 (7)"),
  ("2|add2|add9|(9)|(2)|(add9)", "0 2 4 (7)"),
  ("add4|add11|(4)|(11)", "0 4 5 (7)"),
  ("add#11|add#4|(#11)", "0 4 6 (7)"),
  ("addb9", "0 1 4 (7)"),
  ("madd9|m2|m(9)", "0 2 3 (7)"),
  ("madd11|m4", "0 3 5 (7)"),
  ("6|add6|add13|(6)|(13)|M6", "0 4 (7) 9"),
  ("m6|-6|min6", "0 3 (7) 9"),
  ("mb6|m(♭6)", "0 3 (7) 8"),
  ("6/9|69|6add9", "0 2 4 (7) 9"),
  ("m6/9|m69", "0 2 3 (7) 9"),
  ("7", "0 4 (7) 10"),
  ("maj7|M7|Maj7|MAJ7|major7|Δ|Δ7", "0 4 (7) 11"),
  ("m7|min7|-7|minor7", "0 3 (7) 10"),
  ("mM7|m(maj7)|minmaj7|mΔ|-Δ7", "0 3 (7) 11"),
  ("m7b5|m7♭5|m7-5|-7b5|ø|ø7", "0 3 6 10"),
  ("dim7|°7", "0 3 6 9"),
  ("dimM7|dim(maj7)", "0 3 6 11"),
  ("7#5|7♯5|aug7|+7|7+|7+5|7aug", "0 4 8 10"),
  ("maj7#5|augM7|+M7|M7+5", "0 4 8 11"),
  ("m7#5", "0 3 8 10"),
  ("7b5|7-5", "0 4 6 10"),
  ("maj7b5", "0 4 6 11"),
  ("7sus4|7sus", "0 5 (7) 10"),
  ("7sus2", "0 2 (7) 10"),
  ("maj7sus2", "0 2 (7) 11"),
  ("7no3|7(omit3)", "0 7 10"),
  ("7no5", "0 4 10"),
  ("9|7(9)|7add9", "0 2 4 (7) 10"),
  ("maj9|M9|Δ9", "0 2 4 (7) 11"),
  ("m9|-9", "0 2 3 (7) 10"),
  ("mM9", "0 2 3 (7) 11"),
  ("m9b5", "0 2 3 6 10"),
  ("9#5|aug9|+9", "0 2 4 8 10"),
  ("9sus4|9sus", "0 2 5 (7) 10"),
  ("7b9|7-9|7(b9)", "0 1 4 (7) 10"),
  ("7#9|7+9", "0 3 4 (7) 10"),
  ("7b9#9", "0 1 3 4 (7) 10"),
  ("7#5#9|7(#5,#9)", "0 3 4 8 10"),
  ("7sus4b9", "0 1 5 (7) 10"),
  ("7#11", "0 4 6 (7) 10"),
  ("9#11", "0 2 4 6 (7) 10"),
  ("maj7#11|maj7#4", "0 4 6 (7) 11"),
  ("7b13", "0 4 (7) 8 10"),
  ("11", "0 (2) (4) 5 (7) 10"),
  ("maj11", "0 (2) (4) 5 (7) 11"),
  ("m11", "0 (2) 3 5 (7) 10"),
  ("m7add11|m7(11)", "0 3 5 (7) 10"),
  ("13", "0 (2) 4 (7) 9 10"),
  ("13add9", "0 2 4 (7) 9 10"),
  ("maj13|Δ13", "0 (2) 4 (7) 9 11"),
  ("m13", "0 (2) 3 (7) 9 10"),
  ("13sus4", "0 (2) 5 (7) 9 10"),
  ("13b9", "0 1 4 (7) 9 10"),
  ("13#11", "0 (2) 4 6 (7) 9 10"),
]

// Every way to write a note, with its semitones above C.
fn written_notes() -> List<(Text, Int)> {
  var written = List<(Text, Int)>()
  for (letter, natural) in [("C", 0), ("D", 2), ("E", 4), ("F", 5), ("G", 7), ("A", 9), ("B", 11)] {
    for (sign, raised) in [("", 0), ("#", 1), ("♯", 1), ("b", 11), ("♭", 11)] {
      written.push(("{letter}{sign}", (natural + raised) % 12))
      written.push(("{letter.lower_ascii()}{sign}", (natural + raised) % 12))
    }
  }

  written
}

// For each note's semitones above `root`, whether it's essential.
fn notes_above(chord: Chord, root: Int) -> Map<Int, Bool> {
  Map.of(chord.tones, tone => ((tone.note.pitch_class() + 12 - root) % 12, tone.is_essential))
}

fn notes_listed(semitones: Str) -> Map<Int, Bool> {
  Map.of(semitones.words().list(), word => {
    (word.replace("(", "").replace(")", "").to_int() else panic("not a number"), word[0] != '(')
  })
}

test "every kind of chord has a chord book's notes, however it's written, on every root" {
  (spellings, semitones) = kinds[each(0..kinds.size)]
  for suffix in spellings.split('|') {
    for (root_name, root) in written_notes() {
      name = root_name + suffix
      found = parse(name)
        .map(chord => (notes_above(chord, root), Int(chord.root.pitch_class()), chord.bass))
      expect (name, found) == (name, some((notes_listed(semitones), root, none)))
    }
  }
}

test "any bass joins any chord as an essential note, and changes no other" {
  (spellings, semitones) = kinds[each(0..kinds.size)]
  for (root_name, root) in [("C", 0), ("F#", 6), ("Bb", 10)] {
    for (bass_name, bass) in written_notes() {
      name = "{root_name}{spellings.cut('|').0}/{bass_name}"
      var expected = notes_listed(semitones)
      expected[(bass + 12 - root) % 12] = true
      found = parse(name)
        .map(chord => (notes_above(chord, root), chord.bass.map(note => Int(note.pitch_class()))))
      expect (name, found) == (name, some((expected, some(bass))))
    }
  }
}

// Each change, the semitones that it adds, and those that it may take away.
const changes: List<(Text, List<Int>, List<Int>)> = [
  ("sus2", [2], [3, 4]), ("sus4", [5], [3, 4]), ("no3", [], [3, 4]), ("no5", [], [6, 7, 8]),
  ("b5", [6], [7]), ("#5", [8], [7]), ("b6", [8], [9]), ("b13", [8], [9]),
  ("b9", [1], [2]), ("#9", [3], [2]), ("#4", [6], [5]), ("#11", [6], [5]),
  ("add2", [2], []), ("add4", [5], []), ("add6", [9], []),
  ("add9", [2], []), ("add11", [5], []), ("add13", [9], []),
]

test "a change to any chord touches only the notes that it names" {
  (change, added, removable) = changes[each(0..changes.size)]
  for (spellings, semitones) in kinds {
    suffix = spellings.split('|').list().last() else panic("a kind has a spelling")
    name = "C{suffix}({change})"
    before = notes_listed(semitones)
    after = notes_above(parse(name) else panic("{name} can't be read"), 0)
    for note in 0..12 {
      is_expected = added.has(note) or before.has(note)
      is_right = after.has(note) == is_expected or (is_expected and removable.has(note))
      expect (name, note, is_right) == (name, note, true)

      // Only the fifth can stop being essential, as a fourth note joins it.
      is_needed = added.has(note) or after.size <= 3 or (before.get(note) == true and note != 7)
      if is_needed and after.has(note) { expect (name, note, after[note]) == (name, note, true) }
    }
  }
}

test "a note that's named twice doesn't make the fifth one of four" {
  expect spelled("Csus2add9") == "C D G"
  expect spelled("Dsus4add11") == "D G A"
}

test "a sign in brackets changes its number, and not the triad" {
  expect spelled("C(-9)") == "C E (G) D♭"
  expect spelled("C(+11)") == "C E (G) F♯"
}

// The ways to write a change when it's in brackets.
fn bracketed(change: Str) -> List<Text> {
  [change, change.replace("b", "-").replace("#", "+").replace("add", "")]
}

test "changes in brackets mean the same on any chord, however they're written" {
  (first, _, _) = changes[each(0..changes.size)]
  for (spellings, _) in kinds {
    base = "C" + (spellings.split('|').list().last() else panic("a kind has a spelling"))

    // The number in sus(2) says which kind of sus it is.
    stem = if base.ends_with("sus") { "{base}4" } else { base }
    for written in bracketed(first) {
      name = "{stem}({written})"
      expect (name, spelled(name)) == (name, spelled("{stem}({first})"))
      for second in ["#5", "b9", "add13"] {
        for pair in bracketed(second).map(it => "{stem}({written},{it})") {
          expect (pair, spelled(pair)) == (pair, spelled("{stem}({first})({second})"))
        }
      }
    }
  }
}

test "a sign in brackets on any number adds that one note, or else the name isn't read" {
  (triad, plain) = each(("C", [0, 4, 7]), ("Cm", [0, 3, 7]))
  (sign, sharps) = each(("-", -1), ("+", 1))
  for degree in 1..=13 {
    chord = parse("{triad}({sign}{degree})") else continue
    added = ([0, 2, 4, 5, 7, 9, 11][(degree - 1) % 7] + sharps).floor_mod(12)
    expect chord.has(added)
    expect notes_above(chord, 0).all((note, _) => note == added or plain.has(note))
  }
}

test "a sign after its number in brackets changes that number" {
  expect spelled("E7(9+)") == "E G♯ (B) D F♯♯"
  expect spelled("Cmaj7(11+)") == "C E (G) B F♯"
  expect spelled("E7(9-)") == "E G♯ (B) D F"
  expect spelled("Cm7(5-)") == "C E♭ G♭ B♭"
  expect spelled("C7(5+,9+)") == "C E G♯ B♭ D♯"
  expect spelled(each("Cm(7+)", "E7(9#)")) == "not a chord"
}

test "a sign that's outside brackets, or that follows no number or comes before one, stays put" {
  expect spelled(each("C7+", "C7(+)", "C(7+5)", "C(+)7")) == "C E G♯ B♭"
  expect spelled("C9+") == "C E G♯ B♭ D"
}

test "a change in brackets reads the same with its sign after its number as before it" {
  (spellings, _) = kinds[each(0..kinds.size)]
  stem = "C" + (spellings.split('|').list().last() else panic("a kind has a spelling"))
  for (before, after) in [
    ("(", ")"),
    ("(", ")/E"),
    ("(", ""),
    ("(b9,", ")"),
    ("(", ",13)"),
    ("(", "#11)"),
    ("(5+)(", ")"),
    ("(", ")+"),
    ("(add", ")"),
    ("(maj", ")"),
  ] {
    for number in 0..=14 {
      for sign in ["+", "-"] {
        name = "{stem}{before}{number}{sign}{after}"
        expect (name, parse(name)) == (name, parse("{stem}{before}{sign}{number}{after}"))
      }
    }
  }
}

test "a sign after any number in brackets adds that one note, or else the name isn't read" {
  (stem, plain) = each(("C", [0, 4, 7, 7]), ("Cm", [0, 3, 7, 7]), ("C7", [0, 4, 7, 10]))
  (sign, sharps, known) = each(("-", -1, [5, 6, 9, 13]), ("+", 1, [4, 5, 9, 11]))
  for degree in 1..=13 {
    chord = parse("{stem}({degree}{sign})")
    expect (degree, chord is not none) == (degree, known.has(degree))
    found = notes_above(chord else continue, 0)
    added = ([0, 2, 4, 5, 7, 9, 11][(degree - 1) % 7] + sharps).floor_mod(12)
    expect found.has(added) and found.all((note, _) => note == added or plain.has(note))
    expect plain.all(note => found.has(note) or (note == 7 and degree == 5))
  }
}

test "a later change replaces the plain note, but a plain note doesn't replace a change" {
  expect spelled("C7(9,b9)") == "C E (G) B♭ D♭"
  expect spelled("C7(b9,9)") == "C E (G) B♭ D♭ D"
}

test "brackets, signs and slashes can be mixed in one name" {
  expect spelled("C7sus(4)") == "C F (G) B♭"
  expect spelled("C6/9(11+)") == "C E (G) A D F♯"
  expect spelled("C-7(5-)") == "C E♭ G♭ B♭"
  expect spelled("Cø(9)") == "C E♭ G♭ B♭ D"
  expect spelled("Cm(7+9)") == "C E♭ (G) B♭"  // Its sharp ninth is its third.
  expect spelled("C7(9+)/E") == "C E (G) B♭ D♯" and parse("C7(9+)/E")?.bass == Note { letter: :e }
  expect spelled(each("C(maj7+)", "C7(b9+)", "Cm(6/9)", "C7(9+5)")) == "not a chord"
}
