// Rewrites what follows a chord's root in the one spelling that `formula` reads, so -7(5-) becomes
// m7b5. This file alone says what a bracket, a +, a - or a slash means in a name.

// Gives the chord's quality, and the name of any bass. Each step below is one rule. Those that ask
// where the brackets are come before the one that removes them, and the synonyms come last, since
// they take any sign that hasn't been found to mean sharp or flat.
pub fn plainly_spelled(suffix: Str) -> (Text, Text?) {
  (quality, bass) = cut_at_bass(with_signs_in_front(suffix))
  (without_synonyms(with_seventh_altered(without_brackets(quality))), bass)
}

// In brackets, a sign that follows a number, and isn't followed by one, goes in front of it.
fn with_signs_in_front(suffix: Str) -> Text {
  characters = suffix.chars.list()
  var moved = "", number = "", is_in_brackets = false
  for at, character in characters {
    if character is '(' | ')' { is_in_brackets = character == '(' }
    if character.is_digit() {
      number.push_char(character)
    } else if is_in_brackets
        and character is '+' | '-'
        and characters.get(at + 1) is not '0'..='9' {
      moved.push_char(character)
    } else {
      moved.add(replace(edit number, ""))
      moved.push_char(character)
    }
  }

  moved + number
}

expect with_signs_in_front("7(9+,13-)") == "7(+9,-13)"
expect with_signs_in_front("9+(7+5)") == "9+(7+5)"

// A slash comes before the bass, unless it's that of 6/9.
fn cut_at_bass(suffix: Str) -> (Text, Text?) {
  joined = suffix.replace("6/9", "69")
  (quality, bass) = joined.cut('/')
  (quality, bass.map(name => "{name}"))
}

expect cut_at_bass("6/9/E") == ("69", some("E"))

// Brackets hold changes, and each begins after a bracket or a comma.
fn without_brackets(quality: Str) -> Text {
  listed = quality.replace(",", "(")
  parts = listed.split('(').list()
  var plain = "{parts[0]}"
  for at in 1..parts.size { plain += spelled_change(parts[at], parts[at - 1]) }
  plain.replace(")", "")
}

// There a sign is its number's sharp or flat, so C(-9) isn't C-9. A bare number is an added note,
// so C(9) has no seventh, except that the one in sus(2) says which kind of sus it is.
fn spelled_change(change: Str, before: Str) -> Text {
  match change.bytes {
    ['+', '1'..='9', ..] => "#{change[1..]}"
    ['-', '1'..='9', ..] => "b{change[1..]}"
    ['1' | '2' | '4' | '6' | '9', ..] if not before.ends_with("sus") => "add{change}"
    else => change
  }
}

expect without_brackets("7sus(2)(-9,+11,13)") == "7sus2b9#11add13"

// Between a seventh and a 5 or a 9, a sign is sharp or flat even without brackets.
fn with_seventh_altered(take quality: Text) -> Text {
  for seventh in ["7", "Δ"] {
    for (written, meant) in [("+5", "#5"), ("-5", "b5"), ("+9", "#9"), ("-9", "b9")] {
      quality = quality.replace(seventh + written, seventh + meant)
    }
  }

  quality
}

expect with_seventh_altered("-7-5") == "-7b5"

// Any other - is minor, and any other + is augmented. A longer spelling is listed before any that's
// part of it.
const synonyms: List<(Text, Text)> = [
  ("♯", "#"), ("♭", "b"), ("omit", "no"),
  ("major", "M"), ("maj", "M"), ("Maj", "M"), ("MAJ", "M"),
  ("Δ7", "M7"), ("Δ9", "M9"), ("Δ13", "M13"), ("Δ", "M7"),
  ("minor", "m"), ("min", "m"), ("-", "m"), ("+", "aug"),
  ("°", "dim"), ("ø7", "m7b5"), ("ø", "m7b5"),
]

fn without_synonyms(take quality: Text) -> Text {
  for (written, meant) in synonyms { quality = quality.replace(written, meant) }
  quality
}

expect without_synonyms("-Δ9+") == "mM9aug"
