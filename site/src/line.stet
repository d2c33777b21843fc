// Splits what's been typed into chord names.

// Names are separated by spaces, bar lines, commas or dashes. But a comma in brackets is part of a
// name, as in C7(b9,#11), and so is the dash of C- or C-7, which means minor.
pub fn names_in(line: Str) -> List<Text> {
  var spaced = "", is_in_brackets = false
  for character in without_joining_dashes(line).chars {
    if character is '(' | ')' | ' ' { is_in_brackets = character == '(' }
    is_gap = character is '|' | '–' | '—' | '\u{a0}' or (character == ',' and not is_in_brackets)
    spaced.push_char(if is_gap { ' ' } else { character })
  }

  spaced.words().list().filter(word => word != "-").map(word => "{word}")
}

fn without_joining_dashes(line: Str) -> Text {
  var apart: Text = line
  for root in "ABCDEFG".chars { apart = apart.replace("-{root}", " {root}") }
  apart
}

expect names_in(each("C G Am", " C  G\nAm ", "| C | G | Am |", "C, G,Am", "C-G-Am", "C - G – Am"))
  == ["C", "G", "Am"]

expect names_in("C- D-7 G7(b9,#11), C6/9") == ["C-", "D-7", "G7(b9,#11)", "C6/9"]
expect names_in(each("", " | ")) == []
