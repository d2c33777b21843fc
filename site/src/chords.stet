// Reads a chord's name, such as "F#m7b5" or "D/F#", and works out its notes.
import ./notes { Note, PitchClass, Sharps, read_note }

// A guitarist may leave out a tone that isn't essential, such as the fifth of a seventh chord.
pub data Tone { note: Note, is_essential: Bool }

// `bass` is the note after a slash.
pub type Chord {
  pub readonly root: Note,
  pub readonly tones: List<Tone>,
  pub readonly bass: Note? = none,
}
  claim needs(@tones, @root.pitch_class())
  claim if @bass is some(bass) { needs(@tones, bass.pitch_class()) }
  claim @tones.all_distinct(tone => tone.note.pitch_class())

spec fn needs(tones: [Tone], pitch_class: Int) -> Bool {
  any tone in tones { tone.is_essential and tone.note.pitch_class() == pitch_class }
}

pub fn Chord.has(self, pitch_class: Int) -> Bool {
  @tones.any(tone => tone.note.pitch_class() == pitch_class)
}

// How this chord spells a note, or none if that isn't one of its own.
pub fn Chord.spell(self, pitch_class: PitchClass) -> Text? {
  tone = try @tones.first_where(tone => tone.note.pitch_class() == pitch_class)
  tone.note.name()
}

// What follows the root is read without looking at the root, so it means the same on each.
pub fn parse(name: Str) -> Chord? {
  claim if read_note(name) is some((root, rest)) and read_suffix(rest) is some((formula, bass)) {
    result is some(chord) and is_spelled_out(chord, root, formula, bass)
  } else {
    result is none
  }

  (root, after_root) = try read_note(name)
  (formula, bass) = try read_suffix(after_root)
  spell_out(root, formula, bass)
}

// The chord has the formula's intervals above its root, and its bass, and no other note.
spec fn is_spelled_out(chord: Chord, root: Note, formula: Formula, bass: Note?) -> Bool {
  chord.root == root
    and chord.bass == bass
    and (every interval in formula.intervals { chord.has(raised(root, interval.semitones())) })
    and every tone in chord.tones {
      (tone.note == bass or is_in_formula(tone.note, root, formula))
        and (tone.is_essential or (chord.tones.size >= 4 and can_be_spared(tone.note, root)))
    }
}

spec fn raised(root: Note, semitones: Int) -> Int { (root.pitch_class() + semitones).floor_mod(12) }

spec fn is_in_formula(note: Note, root: Note, formula: Formula) -> Bool {
  note == root or any interval in formula.intervals {
    note.pitch_class() == raised(root, interval.semitones())
  }
}

// The plain fifth, the ninth and the major third. A seventh or an altered note never is.
spec fn can_be_spared(note: Note, root: Note) -> Bool {
  note.pitch_class() == raised(root, 7)
    or note.pitch_class() == raised(root, 2)
    or note.pitch_class() == raised(root, 4)
}

fn read_suffix(after_root: Str) -> (Formula, Note?)? {
  suffix = with_signs_in_front(after_root).replace("6/9", "69")
  (quality, after_slash) = suffix.cut('/')
  formula = try read_formula(plainly_spelled(quality))
  bass_name = after_slash else return (formula, none)
  (bass, "") = try read_note(bass_name) else return none
  (formula, some(bass))
}

// In brackets, a + or - that follows a number, and isn't followed by one, goes in front of it. So
// E7(9+) is read as E7(+9), while C(7+5) and C9+ are left alone.
fn with_signs_in_front(suffix: Str) -> Text {
  characters = suffix.chars.list()
  var moved = "", number = "", is_in_brackets = false
  for at, character in characters {
    if character is '(' | ')' { is_in_brackets = character == '(' }
    if character.is_digit() {
      number.push_char(character)
    } else if is_in_brackets
        and character is '+' | '-'
        and characters.get(at + 1) is not '0'..='9' {
      moved.push_char(character)
    } else {
      moved.add(replace(edit number, ""))
      moved.push_char(character)
    }
  }

  moved + number
}

fn spell_out(root: Note, formula: Formula, bass: Note?) -> Chord {
  claim is_spelled_out(result, root, formula, bass)

  var chord = Chord { root, tones: [Tone { note: root, is_essential: true }] }
  intervals = formula.intervals.sorted_by(it => it.degree)
  for at, interval in intervals {
    invariant every done in intervals[..at] { chord.has(raised(root, done.semitones())) }
    invariant every tone in chord.tones {
      is_in_formula(tone.note, root, formula)
        and (tone.is_essential or can_be_spared(tone.note, root))
    }

    chord.include(root.above(interval.degree, interval.semitones()), formula.needs(interval))
  }

  // This counts notes and not intervals, since the 2 and the 9 of Csus2add9 are one note.
  if chord.tones.size <= 3 {
    chord.tones = chord.tones.map(tone => Tone { ..tone, is_essential: true })
  }

  if bass is some(lowest) {
    chord.include(lowest, true)
    chord.bass = lowest
  }

  chord
}

fn Chord.include(edit self, note: Note, is_essential: Bool) {
  claim @root == old @root and @bass == old @bass and @tones.size >= old @tones.size
  claim @has(note.pitch_class()) and if is_essential { needs(@tones, note.pitch_class()) }
  claim every pitch_class: Int {
    if (old self).has(pitch_class) { @has(pitch_class) }
  }

  claim every tone in @tones {
    tone == Tone { note, is_essential } or any was in old @tones {
      was.note == tone.note and (tone.is_essential or not was.is_essential)
    }
  }

  match @tones.find_where(tone => tone.note.pitch_class() == note.pitch_class()) {
    some(at) => if is_essential { @tones[at].is_essential = true }
    none => @tones.push(Tone { note, is_essential })
  }
}

// These are applied in order, so a longer spelling comes before any that's part of it.
const synonyms: List<(Text, Text)> = [
  ("♯", "#"), ("♭", "b"), ("(", ""), (")", ""), ("omit", "no"),
  ("major", "M"), ("maj", "M"), ("Maj", "M"), ("MAJ", "M"),
  ("Δ7", "M7"), ("Δ9", "M9"), ("Δ13", "M13"), ("Δ", "M7"),
  ("minor", "m"), ("min", "m"), ("7-5", "7b5"), ("7-9", "7b9"), ("-", "m"),
  ("7+5", "7#5"), ("7+9", "7#9"), ("+", "aug"),
  ("°", "dim"), ("ø7", "m7b5"), ("ø", "m7b5"),
]

fn plainly_spelled(quality: Str) -> Text {
  // Each change in a list is read as if it had brackets of its own.
  var plain = quality.replace(",", "(")

  // There a sign belongs to its number, so C(-9) has a flat ninth, while C-9 is minor.
  for digit in 1..=9 {
    plain = plain.replace("(-{digit}", "(b{digit}").replace("(+{digit}", "(#{digit}")
  }

  plain = plain.replace("sus(", "sus")

  // Any other number in brackets is an added note, so C(9) has no seventh.
  for digit in ["1", "2", "4", "6", "9"] { plain = plain.replace("({digit}", "(add{digit}") }
  for (written, meant) in synonyms { plain = plain.replace(written, meant) }
  plain
}

// A degree of the root's major scale, which may be raised or lowered.
data Interval { degree: Degree, sharps: Sharps = 0 }

type Degree = Int where 1 <= it <= 13

fn Interval.semitones(self) -> Int { [0, 2, 4, 5, 7, 9, 11][(@degree - 1).floor_mod(7)] + @sharps }

// A chord's intervals. `implied` has the degrees that came along with a higher one, as the ninth
// does with a thirteenth.
data Formula { intervals: List<Interval>, implied: List<ImpliedDegree> = [] }

type ImpliedDegree = Int where it == 3 or it == 9

fn Formula.needs(self, interval: Interval) -> Bool {
  claim result or interval.semitones() is 2 | 4 | 7

  if interval.sharps != 0 { return true }
  interval.degree != 5 and @implied.all(degree => degree != interval.degree)
}

fn Formula.remove(edit self, degree: Int) { @intervals.retain(it => it.degree != degree) }

// This replaces the natural degree but not an altered one, since a chord may have both ♭9 and ♯9.
fn Formula.add(edit self, degree: Int, sharps: Int = 0) {
  @intervals.retain(it => it != Interval { degree })
  @implied.retain(it => it != degree)
  @intervals.push(Interval { degree, sharps })
}

fn Formula.imply(edit self, degree: ImpliedDegree) {
  @add(degree)
  @implied.push(degree)
}

fn Formula.suspend(edit self, degree: Int) {
  @remove(3)
  @add(degree)
}

// The part of a name that hasn't been read yet.
data Reader { rest: Text }

fn Reader.accept(edit self, word: Str) -> Bool {
  @rest = @rest.strip_prefix(word) else return false
  true
}

fn Reader.number(edit self, allowed: [Int]) -> Int? {
  for number in allowed {
    if @accept("{number}") { return number }
  }

  none
}

// A name goes on from its root with a triad, then a number, and then any changes, as in m, 7, b5.
fn read_formula(quality: Str) -> Formula? {
  if quality == "5" {
    return Formula { intervals: [1, 5].map(degree => Interval { degree }) }
  }

  var reader = Reader { rest: quality }
  var formula = Formula { intervals: [1, 3, 5].map(degree => Interval { degree }) }

  is_diminished = reader.accept("dim")
  if is_diminished or reader.accept("m") { formula.add(3, sharps: -1) }
  if is_diminished { formula.add(5, sharps: -1) }
  if reader.accept("aug") { formula.add(5, sharps: 1) }

  seventh = if reader.accept("M") { 0 } else if is_diminished { -2 } else { -1 }
  if reader.number([69, 13, 11, 9, 7, 6, 4, 2]) is some(number) { formula.extend(number, seventh) }

  while not reader.rest.is_empty() {
    if not formula.read_change(edit reader) { return none }
  }

  formula
}

// Adds what a number such as the 9 of Cm9 stands for. `seventh` is the sharps of any seventh.
fn Formula.extend(edit self, number: Int, seventh: Int) {
  is_major = @intervals.has(Interval { degree: 3 })
  if number is 7 | 9 | 11 | 13 { @add(7, sharps: seventh) }
  if number is 11 | 13 { @imply(9) }

  // A major third clashes with the eleventh, so players usually leave it out.
  if number == 11 and is_major { @imply(3) }

  match number {
    7 => {}
    4 if is_major => @suspend(4)
    69 => for degree in [6, 9] { @add(degree) }
    else => @add(number)
  }
}

// Reads one change, such as "sus4" or "#11". Returns false if the reader isn't at one.
fn Formula.read_change(edit self, edit reader: Reader) -> Bool {
  if reader.accept("sus") {
    @suspend(reader.number([2, 4]) else 4)
  } else if reader.accept("aug") {
    @add(5, sharps: 1)
  } else if reader.accept("no") {
    @remove(reader.number([3, 5]) else return false)
  } else if reader.accept("#") or reader.accept("add#") {
    @add(reader.number([4, 5, 9, 11]) else return false, sharps: 1)
  } else if reader.accept("b") or reader.accept("addb") {
    @add(reader.number([5, 6, 9, 13]) else return false, sharps: -1)
  } else if reader.accept("add") {
    @add(reader.number([2, 4, 6, 9, 11, 13]) else return false)
  } else {
    return false
  }

  true
}
