const names: List<Text> = [
  "A", "Bb-", "C-7", "D/F#", "E♭6/9", "F7(b9,#11)", "Gm7-5", "G-add9", "A+",
]

const gaps: List<Text> = [" ", "\n", "\t", "\u{a0}", "|", " || ", ",", ", ", "-", " - ", "–", "—"]

test "names come back whole and in order, whatever is between them" (picks: [(u8, u8)]) {
  line = picks.map(((name, gap)) => names[name % names.size] + gaps[gap % gaps.size]).join("")
  expect names_in("{line}G") == picks.map(((name, _)) => names[name % names.size]) + ["G"]
}

test "a space in brackets doesn't cut a name in two" {
  expect names_in("C7(b9, #5) F") == ["C7(b9,#5)", "F"]
}

test "nor do any spaces round a name's changes" (picks: [(u8, u8, u8)], gap: u8) {
  spaces = ["", " ", "  ", "\t", "\u{a0}"]
  changes = ["b5", "#9", "13", "add9", "no3", "-9"]
  var spaced = List<Text>(), plain = List<Text>()
  for (before, pick, after) in picks {
    change = changes[pick % changes.size]
    spaced.push("{spaces[before % spaces.size]}{change}{spaces[after % spaces.size]}")
    plain.push(change)
  }

  (typed, name) = ("E♭7({spaced.join(",")})/G", "E♭7({plain.join(",")})/G")
  expect names_in([typed, "A", typed].join(gaps[gap % gaps.size])) == [name, "A", name]
}

test "a bracket that's left open, or that goes round several names, joins none of them" {
  expect names_in("C7(b9 F G7(#5) A") == ["C7(b9", "F", "G7(#5)", "A"]
  expect names_in("C7( F G") == ["C7(", "F", "G"]
  expect names_in("(C F G) A (D E A)") == ["(C", "F", "G)", "A", "(D", "E", "A)"]
}

test "dashes between chords, or after the last of a chain, don't make them minor" {
  expect names_in(each("C--G--Am--F", "C-G-Am-F-")) == ["C", "G", "Am", "F"]
}
