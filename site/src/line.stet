// Splits what's been typed into chord names.

// Names are separated by spaces, bar lines, commas or dashes. But a name's brackets can hold commas
// and spaces, as in C7(b9, #11), and the dash of C- or C-7 means minor.
pub fn names_in(line: Str) -> List<Text> {
  characters = without_joining_dashes(line).chars.list()
  var spaced = "", is_in_name = false, is_in_brackets = false, skips_spaces = false
  for at, character in characters {
    if skips_spaces and character.is_space() { continue }
    if character is '(' | ')' | ' ' {
      is_in_brackets = character == '('
      skips_spaces = is_in_brackets and is_in_name and closes_bracket(characters[at + 1..])
    }

    is_gap = character is '|' | '–' | '—' | '\u{a0}' or (character == ',' and not is_in_brackets)
    spaced.push_char(if is_gap { ' ' } else { character })
    is_in_name = not is_gap and not character.is_space()
  }

  spaced.words().list().filter(word => word != "-").map(word => "{word}")
}

// A bracket that's still being typed mustn't swallow the rest of the line.
fn closes_bracket(rest: [Char]) -> Bool { rest.first_where(it => it is '(' | ')') == ')' }

fn without_joining_dashes(line: Str) -> Text {
  var apart: Text = line
  for root in "ABCDEFG".chars { apart = apart.replace("-{root}", " {root}") }
  apart
}

expect names_in(each("C G Am", " C  G\nAm ", "| C | G | Am |", "C, G,Am", "C-G-Am", "C - G – Am"))
  == ["C", "G", "Am"]

expect names_in("C- D-7 G7(b9,#11), C6/9") == ["C-", "D-7", "G7(b9,#11)", "C6/9"]
expect names_in(each("", " | ")) == []
