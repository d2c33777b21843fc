const names: List<Text> = [
  "A", "Bb-", "C-7", "D/F#", "E♭6/9", "F7(b9,#11)", "Gm7-5", "G-add9", "A+",
]

const gaps: List<Text> = [" ", "\n", "\t", "\u{a0}", "|", " || ", ",", ", ", "-", " - ", "–", "—"]

test "names come back whole and in order, whatever is between them" (picks: [(u8, u8)]) {
  line = picks.map(((name, gap)) => names[name % names.size] + gaps[gap % gaps.size]).join("")
  expected = List<Text>.filled_by(picks.size, at => {
    name = names[picks[at].0 % names.size]

    // In a chain, a dash after a name is a separator.
    is_in_chain = picks[max(at - 1, 0)..=at].any(((_, gap)) => gaps[gap % gaps.size] == "-")
    if name == "Bb-" and is_in_chain { "Bb" } else { name }
  })

  expect names_in("{line}G") == expected + ["G"]
}

test "a space in brackets doesn't cut a name in two" {
  expect names_in("C7(b9, #5) F") == ["C7(b9,#5)", "F"]
}

test "nor do any spaces round a name's changes" (picks: [(u8, u8, u8)], gap: u8) {
  spaces = ["", " ", "  ", "\t", "\u{a0}"]
  changes = ["b5", "#9", "13", "add9", "no3", "-9"]
  var spaced = List<Text>(), plain = List<Text>()
  for (before, pick, after) in picks {
    change = changes[pick % changes.size]
    spaced.push("{spaces[before % spaces.size]}{change}{spaces[after % spaces.size]}")
    plain.push(change)
  }

  (typed, name) = ("E♭7({spaced.join(",")})/G", "E♭7({plain.join(",")})/G")
  expect names_in([typed, "A", typed].join(gaps[gap % gaps.size])) == [name, "A", name]
}

test "a bracket that's left open, or that goes round several names, joins none of them" {
  expect names_in("C7(b9 F G7(#5) A") == ["C7(b9", "F", "G7(#5)", "A"]
  expect names_in("C7( F G") == ["C7(", "F", "G"]
  expect names_in("(C F G) A (D E A)") == ["(C", "F", "G)", "A", "(D", "E", "A)"]
}

test "dashes between chords, or after the last of a chain, don't make them minor" {
  expect names_in(each("C--G--Am--F", "C-G-Am-F-")) == ["C", "G", "Am", "F"]
}

// None of these begins or ends with a dash.
const plain_names: List<Text> = names.filter(name => name != "Bb-") + ["Bb", "Am", "C7(-9)"]

type DashCount = Int where 0 <= it <= 3

// Names that are joined by dashes. There may be dashes before and after them too, and then a gap.
data Chain { before: DashCount, first: u8, rest: List<(DashCount, u8)>, after: DashCount, gap: u8 }

test "of the dashes round names, only one after a lone name is kept" (chains: [Chain]) {
  spaces = gaps.filter(gap => gap != "-")
  var line = "", expected = List<Text>()
  for chain in chains {
    first = plain_names[chain.first % plain_names.size]
    line += "-".repeat(chain.before) + first
    expected.push(if chain.rest.is_empty() and chain.after == 1 { "{first}-" } else { first })
    for (more_dashes, pick) in chain.rest {
      name = plain_names[pick % plain_names.size]
      line += "-".repeat(1 + more_dashes) + name
      expected.push(name)
    }

    line += "-".repeat(chain.after)
    expect names_in(line) == expected
    line += spaces[chain.gap % spaces.size]
    expect names_in(line) == expected
  }
}

test "two or more dashes between any names are as good as a space" {
  // These brackets aren't a name's own, since they go round several, or are left open.
  stray_brackets = each("(C G)", "C7(b9 F(").words().list().map(name => "{name}")
  some_names = plain_names + ["am", "bb", "H7", "7", "N.C.", "(G)", "C7(b9, #5)"] + stray_brackets
  (one, other) = each(("--", "--"), ("---", "--"), ("--", "------"))
  for a in some_names {
    for b in some_names {
      for c in some_names {
        expect names_in(a + one + b + other + c) == names_in("{a} {b} {c}")
      }
    }
  }
}

test "a name's brackets keep their dashes, and their spaces don't break a chain" {
  expect names_in("C7(--9)--F") == ["C7(--9)", "F"]
  expect names_in("F-C7(9- , -13)") == ["F", "C7(9-,-13)"]
  expect names_in("F-C7(b9, #5)-") == ["F", "C7(b9,#5)"]
}

test "a dash that joins no names makes no chain" {
  expect names_in("c-g- C-7- |-C-| C–A- C -- A-") == ["c-g-", "C-7-", "C-", "C", "A-", "C", "A-"]
}
