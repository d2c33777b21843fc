// Splits a line of chords into names.

// What a character does where it stands. A `gap` is a mark that's as good as a space, and a `link`
// is a dash that separates names.
type Role = part_of_name | ignored | space | gap | link

// A name's `own` brackets hold its changes, as in C7(b9, #11). Any others are `loose`.
type Brackets = outside | own | loose

// Where a character stands among the names. A chain is names that dashes join, as in C-G-Am.
type Position = between_names | in_first_name | after_link | in_chained_name

pub fn names_in(line: Str) -> List<Text> {
  characters = line.chars.list()
  var spaced = "", brackets = Brackets.outside, position = Position.between_names
  for at, character in characters {
    role = if character == '-' {
      role_of_dash(characters, at, brackets, position)
    } else {
      role_of(character, brackets)
    }

    match role {
      :ignored => continue
      :part_of_name | :space => spaced.push_char(character)
      :gap | :link => spaced.push(' ')
    }

    if character == '(' {
      brackets = brackets_opened(position, characters[at + 1..])
    } else if character is ')' | ' ' or role == :link {
      brackets = :outside
    }

    position = position_after(position, role)
  }

  // A dash by itself, as in C - G, is no name.
  spaced.words().list().filter(word => word != "-").map(word => "{word}")
}

// Spaces, bar lines, long dashes and commas separate names. But brackets can hold commas, and
// spaces in a name's own don't count.
fn role_of(character: Char, brackets: Brackets) -> Role {
  if character.is_space() and brackets == :own { return :ignored }
  if character is '|' | '–' | '—' | '\u{a0}' { return :gap }
  if character == ',' and brackets == :outside { return :gap }
  if character.is_space() { :space } else { :part_of_name }
}

// A dash separates names before a root, beside another dash, and at the end of a chain. Any other
// is part of a name, as in C- and C-7. None splits a name's own brackets.
fn role_of_dash(characters: [Char], at: Int, brackets: Brackets, position: Position) -> Role {
  next = characters.get(at + 1) else ' '
  is_before_root = next is 'A'..='G'
  if brackets == :own {
    return if is_before_root { :ignored } else { :part_of_name }
  }

  is_doubled = characters.get(at - 1) == '-' or next == '-'
  ends_chain =
    position is :after_link | :in_chained_name and role_of(next, brackets) is :space | :gap
  if is_before_root or is_doubled or ends_chain { :link } else { :part_of_name }
}

// They're a name's own if they follow it with no space. They also have to be closed, since a
// bracket that's still being typed mustn't swallow the rest of the line.
fn brackets_opened(position: Position, rest: [Char]) -> Brackets {
  follows_name = position is :in_first_name | :in_chained_name
  if follows_name and rest.first_where(it => it is '(' | ')') == ')' { :own } else { :loose }
}

table position_after(position: Position, role: Role) -> Position {
  _                                | :space or :gap => :between_names
  :between_names                   | :link          => :between_names
  _                                | :link          => :after_link
  :between_names or :in_first_name | _              => :in_first_name
  :after_link or :in_chained_name  | _              => :in_chained_name
}

expect names_in(each("C G Am", " C  G\nAm ", "| C | G | Am |", "C, G,Am", "C-G-Am", "C - G – Am"))
  == ["C", "G", "Am"]

expect names_in("C- D-7 G7(b9,#11), C6/9") == ["C-", "D-7", "G7(b9,#11)", "C6/9"]
expect names_in(each("", " | ")) == []
