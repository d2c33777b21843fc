const names: List<Text> = [
  "A", "Bb-", "C-7", "D/F#", "E♭6/9", "F7(b9,#11)", "Gm7-5", "G-add9", "A+",
]

const gaps: List<Text> = [" ", "\n", "\t", "\u{a0}", "|", " || ", ",", ", ", "-", " - ", "–", "—"]

test "names come back whole and in order, whatever is between them" (picks: [(u8, u8)]) {
  line = picks.map(((name, gap)) => names[name % names.size] + gaps[gap % gaps.size]).join("")
  expect names_in("{line}G") == picks.map(((name, _)) => names[name % names.size]) + ["G"]
}

test "a space in brackets doesn't cut a name in two" {
  expect names_in("C7(b9, #5) F") == ["C7(b9,#5)", "F"]
}
