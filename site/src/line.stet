// Splits what's been typed into chord names.

// Names are separated by spaces, bar lines, commas or dashes. But a name's brackets can hold commas
// and spaces, as in C7(b9, #11), and the dash of C- or C-7 means minor. A dash never does if it's
// beside another, or if it ends a chain of names such as C-G-.
pub fn names_in(line: Str) -> List<Text> {
  characters = line.chars.list()
  var spaced = "", is_in_name = false, is_in_chain = false
  var is_in_brackets = false, is_in_own_brackets = false
  for at, typed in characters {
    (previous, next) = (characters.get(at - 1), characters.get(at + 1) else ' ')
    is_doubled = previous == '-' or next == '-'
    ends_chain = is_in_chain and (next.is_space() or is_gap(next, is_in_brackets))
    is_separating_dash = typed == '-'
      and (next is 'A'..='G' or (not is_in_own_brackets and (is_doubled or ends_chain)))

    character = if is_separating_dash { ' ' } else { typed }
    if is_in_own_brackets and character.is_space() { continue }
    if character is '(' | ')' | ' ' {
      is_in_brackets = character == '('
      is_in_own_brackets = is_in_brackets and is_in_name and closes_bracket(characters[at + 1..])
    }

    kept = if is_gap(character, is_in_brackets) { ' ' } else { character }
    if kept.is_space() {
      is_in_chain = is_separating_dash and (is_in_name or is_in_chain)
    }

    is_in_name = not kept.is_space()
    spaced.push_char(kept)
  }

  spaced.words().list().filter(word => word != "-").map(word => "{word}")
}

// A bracket that's still being typed mustn't swallow the rest of the line.
fn closes_bracket(rest: [Char]) -> Bool { rest.first_where(it => it is '(' | ')') == ')' }

fn is_gap(character: Char, is_in_brackets: Bool) -> Bool {
  character is '|' | '–' | '—' | '\u{a0}' or (character == ',' and not is_in_brackets)
}

expect names_in(each("C G Am", " C  G\nAm ", "| C | G | Am |", "C, G,Am", "C-G-Am", "C - G – Am"))
  == ["C", "G", "Am"]

expect names_in("C- D-7 G7(b9,#11), C6/9") == ["C-", "D-7", "G7(b9,#11)", "C6/9"]
expect names_in(each("", " | ")) == []
