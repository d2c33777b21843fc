// Pitches, and how notes are spelled.

// Semitones, numbered as in MIDI, where middle C is 60.
pub type Pitch = Int where 0 <= it <= 127

// A pitch without its octave, where C is 0.
pub type PitchClass = Int where 0 <= it < 12

pub table Letter | symbol: Str | semitones: Int {
  c              | "C"         | 0
  d              | "D"         | 2
  e              | "E"         | 4
  f              | "F"         | 5
  g              | "G"         | 7
  a              | "A"         | 9
  b              | "B"         | 11
}

// Flats count as negative sharps. No pitch is more than six from any letter.
pub type Sharps = Int where -6 <= it <= 6

// A note as it's written.
pub data Note { letter: Letter, sharps: Sharps = 0 }

pub fn Note.pitch_class(self) -> PitchClass { (@letter.semitones + @sharps).floor_mod(12) }

pub fn Note.name(self) -> Text {
  sign = if @sharps < 0 { "♭" } else { "♯" }
  "{@letter.symbol}{sign.repeat(@sharps.abs())}"
}

// The note at an interval above this one. The degree chooses the letter, so three semitones above C
// is E♭ as a third, and D♯ as a ninth.
pub fn Note.above(self, degree: Int, semitones: Int) -> Note {
  claim result.pitch_class() == (@pitch_class() + semitones).floor_mod(12)

  letter = Letter.all[(Int(@letter) + degree - 1).floor_mod(7)]
  Note { letter, sharps: (@pitch_class() + semitones - letter.semitones + 6).floor_mod(12) - 6 }
}

// Reads a note such as "F#" or "bb" from the start of the text, and gives what follows it too.
pub fn read_note(text: Str) -> (Note, Str)? {
  letter = try Letter.from_name(text.first_bytes(1).lower_ascii())
  rest = text[1..]
  for (sign, sharps) in [("#", 1), ("♯", 1), ("b", -1), ("♭", -1)] {
    if rest.strip_prefix(sign) is some(after) { return (Note { letter, sharps }, after) }
  }

  (Note { letter }, rest)
}

const usual_names: List<Text> = ["C", "C♯", "D", "E♭", "E", "F", "F♯", "G", "A♭", "A", "B♭", "B"]

// What a pitch is called when there's no chord to decide its spelling.
pub fn usual_name(pitch: Pitch) -> Text { usual_names[pitch % 12] }

pub fn octave(pitch: Pitch) -> Int { pitch / 12 - 1 }

pub fn hertz(pitch: Pitch) -> F64 { 440.0 * (F64(pitch - 69) / 12.0).exp2() }
