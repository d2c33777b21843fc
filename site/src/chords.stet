// Reads a chord's name, such as "F#m7b5" or "D/F#", and works out its notes.
import ./notes { Note, PitchClass, read_note }

// A guitarist may leave out a tone that isn't essential, such as the fifth of a seventh chord.
pub data Tone { note: Note, is_essential: Bool }

// `bass` is the note after a slash. It's always among the tones.
pub data Chord { root: Note, tones: List<Tone>, bass: Note? = none }

pub fn Chord.has(self, pitch_class: Int) -> Bool {
  @tones.any(tone => tone.note.pitch_class() == pitch_class)
}

// How this chord spells a note, or none if that isn't one of its own.
pub fn Chord.spell(self, pitch_class: PitchClass) -> Text? {
  tone = try @tones.first_where(tone => tone.note.pitch_class() == pitch_class)
  tone.note.name()
}

pub fn parse(name: Str) -> Chord? {
  (root, after_root) = try read_note(name)
  suffix = after_root.replace("6/9", "69")
  (quality, after_slash) = suffix.cut('/')
  formula = try read_formula(plainly_spelled(quality))

  var chord = Chord { root, tones: [] }
  for interval in formula.intervals.sorted_by(it => it.degree) {
    chord.include(root.above(interval.degree, interval.semitones()), formula.needs(interval))
  }

  if after_slash is some(bass_name) {
    (bass, "") = try read_note(bass_name) else return none
    chord.include(bass, true)
    chord.bass = bass
  }

  chord
}

fn Chord.include(edit self, note: Note, is_essential: Bool) {
  match @tones.find_where(tone => tone.note.pitch_class() == note.pitch_class()) {
    some(at) => if is_essential { @tones[at].is_essential = true }
    none => @tones.push(Tone { note, is_essential })
  }
}

// These are applied in order, so a longer spelling comes before any that's part of it.
const synonyms: List<(Text, Text)> = [
  ("♯", "#"), ("♭", "b"), ("(", ""), (")", ""), (",", ""), ("omit", "no"),
  ("major", "M"), ("maj", "M"), ("Maj", "M"), ("MAJ", "M"),
  ("Δ7", "M7"), ("Δ9", "M9"), ("Δ13", "M13"), ("Δ", "M7"),
  ("minor", "m"), ("min", "m"), ("7-5", "7b5"), ("7-9", "7b9"), ("-", "m"),
  ("7+5", "7#5"), ("7+9", "7#9"), ("+", "aug"),
  ("°", "dim"), ("ø7", "m7b5"), ("ø", "m7b5"),
]

fn plainly_spelled(quality: Str) -> Text {
  var plain = quality.replace("sus(", "sus")

  // Any other number in brackets is an added note, so C(9) has no seventh.
  for digit in ["1", "2", "4", "6", "9"] { plain = plain.replace("({digit}", "(add{digit}") }
  for (written, meant) in synonyms { plain = plain.replace(written, meant) }
  plain
}

// A degree of the root's major scale, which may be raised or lowered.
data Interval { degree: Int, sharps: Int = 0 }

fn Interval.semitones(self) -> Int { [0, 2, 4, 5, 7, 9, 11][(@degree - 1).floor_mod(7)] + @sharps }

// A chord's intervals. `implied` has the degrees that came along with a higher one, as the ninth
// does with a thirteenth.
data Formula { intervals: List<Interval>, implied: List<Int> = [] }

fn Formula.needs(self, interval: Interval) -> Bool {
  if interval.sharps != 0 { return true }
  if interval.degree == 5 { return @intervals.size <= 3 }
  not @implied.has(interval.degree)
}

fn Formula.remove(edit self, degree: Int) { @intervals.retain(it => it.degree != degree) }

// This replaces the natural degree but not an altered one, since a chord may have both ♭9 and ♯9.
fn Formula.add(edit self, degree: Int, sharps: Int = 0) {
  @intervals.retain(it => it != Interval { degree })
  @implied.retain(it => it != degree)
  @intervals.push(Interval { degree, sharps })
}

fn Formula.imply(edit self, degree: Int) {
  @add(degree)
  @implied.push(degree)
}

fn Formula.suspend(edit self, degree: Int) {
  @remove(3)
  @add(degree)
}

// The part of a name that hasn't been read yet.
data Reader { rest: Text }

fn Reader.accept(edit self, word: Str) -> Bool {
  @rest = @rest.strip_prefix(word) else return false
  true
}

fn Reader.number(edit self, allowed: [Int]) -> Int? {
  for number in allowed {
    if @accept("{number}") { return number }
  }

  none
}

// A name goes on from its root with a triad, then a number, and then any changes, as in m, 7, b5.
fn read_formula(quality: Str) -> Formula? {
  if quality == "5" {
    return Formula { intervals: [1, 5].map(degree => Interval { degree }) }
  }

  var reader = Reader { rest: quality }
  var formula = Formula { intervals: [1, 3, 5].map(degree => Interval { degree }) }

  is_diminished = reader.accept("dim")
  if is_diminished or reader.accept("m") { formula.add(3, sharps: -1) }
  if is_diminished { formula.add(5, sharps: -1) }
  if reader.accept("aug") { formula.add(5, sharps: 1) }

  seventh = if reader.accept("M") { 0 } else if is_diminished { -2 } else { -1 }
  if reader.number([69, 13, 11, 9, 7, 6, 4, 2]) is some(number) { formula.extend(number, seventh) }

  while not reader.rest.is_empty() {
    if not formula.read_change(edit reader) { return none }
  }

  formula
}

// Adds what a number such as the 9 of Cm9 stands for. `seventh` is the sharps of any seventh.
fn Formula.extend(edit self, number: Int, seventh: Int) {
  is_major = @intervals.has(Interval { degree: 3 })
  if number is 7 | 9 | 11 | 13 { @add(7, sharps: seventh) }
  if number is 11 | 13 { @imply(9) }

  // A major third clashes with the eleventh, so players usually leave it out.
  if number == 11 and is_major { @imply(3) }

  match number {
    7 => {}
    4 if is_major => @suspend(4)
    69 => for degree in [6, 9] { @add(degree) }
    else => @add(number)
  }
}

// Reads one change, such as "sus4" or "#11". Returns false if the reader isn't at one.
fn Formula.read_change(edit self, edit reader: Reader) -> Bool {
  if reader.accept("sus") {
    @suspend(reader.number([2, 4]) else 4)
  } else if reader.accept("aug") {
    @add(5, sharps: 1)
  } else if reader.accept("no") {
    @remove(reader.number([3, 5]) else return false)
  } else if reader.accept("#") or reader.accept("add#") {
    @add(reader.number([4, 5, 9, 11]) else return false, sharps: 1)
  } else if reader.accept("b") or reader.accept("addb") {
    @add(reader.number([5, 6, 9, 13]) else return false, sharps: -1)
  } else if reader.accept("add") {
    @add(reader.number([2, 4, 6, 9, 11, 13]) else return false)
  } else {
    return false
  }

  true
}
