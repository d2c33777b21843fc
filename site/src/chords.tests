// A chord's notes, with brackets round those that may be left out.
fn spelled(name: Str) -> Text {
  chord = parse(name) else return "not a chord"
  chord.tones
    .map(tone => if tone.is_essential { tone.note.name() } else { "({tone.note.name()})" })
    .join(" ")
}

test "triads" {
  expect spelled(each("C", "c", "Cmaj", "CM", "Cmajor")) == "C E G"
  expect spelled(each("Am", "am", "Amin", "A-")) == "A C E"
  expect spelled("F#") == "F♯ A♯ C♯"
  expect spelled("B♭m") == "B♭ D♭ F"
  expect spelled(each("Bdim", "B°")) == "B D F"
  expect spelled(each("Caug", "C+")) == "C E G♯"
}

test "chords with no third" {
  expect spelled("E5") == "E B"
  expect spelled(each("Dsus2", "Dsus(2)")) == "D E A"
  expect spelled(each("Dsus4", "Dsus", "D4")) == "D G A"
  expect spelled("A7sus4") == "A D (E) G"
  expect spelled("C7no3") == "C G B♭"
}

test "sixths and sevenths" {
  expect spelled("Am6") == "A C (E) F♯"
  expect spelled("G7") == "G B (D) F"
  expect spelled("Em7") == "E G (B) D"
  expect spelled(each("Fmaj7", "FM7", "FΔ", "FΔ7")) == "F A (C) E"
  expect spelled(each("Am(maj7)", "AmM7")) == "A C (E) G♯"
  expect spelled(each("Bm7b5", "Bø", "Bm7-5")) == "B D F A"
  expect spelled("Cdim7") == "C E♭ G♭ B♭♭"
}

test "added notes bring no seventh" {
  expect spelled(each("Cadd9", "C(add9)", "C(9)")) == "C E (G) D"
  expect spelled("Amadd9") == "A C (E) B"
  expect spelled("C2") == "C D E (G)"
  expect spelled(each("C6/9", "C69")) == "C E (G) A D"
}

test "extended and altered chords" {
  expect spelled("C9") == "C E (G) B♭ D"
  expect spelled("Cmaj9") == "C E (G) B D"
  expect spelled("C11") == "C (E) (G) B♭ (D) F"
  expect spelled("Cm11") == "C E♭ (G) B♭ (D) F"
  expect spelled("G13") == "G B (D) F (A) E"
  expect spelled("E7#9") == "E G♯ (B) D F♯♯"
  expect spelled("C7(b9,#11)") == "C E (G) B♭ D♭ F♯"
  expect spelled("G13b9") == "G B (D) F A♭ E"
  expect spelled(each("C7#5", "Caug7", "C7+", "C+7")) == "C E G♯ B♭"
}

test "a slash names the bass, which joins the chord" {
  expect spelled("D/F#") == "D F♯ A"
  expect parse("D/F#")?.bass == Note { letter: :f, sharps: 1 }
  expect spelled("Am/G") == "A C E G"
  expect spelled("C7/G") == "C E G B♭"
  expect spelled("C6/9/E") == "C E (G) A D"
}

test "a name that's only partly understood isn't guessed at" {
  expect parse(
    each("", "H7", "Chorus", "bad", "C8", "Cadd", "C/", "C/H", "C/Em", "C7b", "Cm5", "🎸")
  ) is none
}

test "a chord has its root and its bass, and no note twice" (letter: notes.Letter, picks: [u8]) {
  parts = ["#", "b", "m", "maj", "dim", "+", "7", "9", "11", "13", "sus2", "add9", "b5", "#9", "/E"]
  name = letter.symbol + picks[..min(picks.size, 4)].map(pick => parts[pick % parts.size]).join("")
  chord = parse(name) else return
  expect chord.has(chord.root.pitch_class())
    and chord.has((chord.bass else chord.root).pitch_class())
  expect Set.of(chord.tones.map(tone => tone.note.pitch_class())).size == chord.tones.size
}

test "any text can be tried as a name" (text: Text) {
  _ = parse(text)
  _ = parse("C{text}")
}
