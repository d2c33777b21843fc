// Reads a chord's name, such as "F#m7b5" or "D/F#", and works out its notes.
import ./formula { Formula, read_formula }
import ./notes { Note, PitchClass, read_note }
import ./spelling { plainly_spelled }

// A guitarist may leave out a tone that isn't essential, such as the fifth of a seventh chord.
pub data Tone { note: Note, is_essential: Bool }

// `bass` is the note after a slash.
pub type Chord {
  pub readonly root: Note,
  pub readonly tones: List<Tone>,
  pub readonly bass: Note? = none,
}
  claim needs(@tones, @root.pitch_class())
  claim if @bass is some(bass) { needs(@tones, bass.pitch_class()) }
  claim @tones.all_distinct(tone => tone.note.pitch_class())

spec fn needs(tones: [Tone], pitch_class: Int) -> Bool {
  any tone in tones { tone.is_essential and tone.note.pitch_class() == pitch_class }
}

pub fn Chord.has(self, pitch_class: Int) -> Bool {
  @tones.any(tone => tone.note.pitch_class() == pitch_class)
}

// How this chord spells a note, or none if that isn't one of its own.
pub fn Chord.spell(self, pitch_class: PitchClass) -> Text? {
  tone = try @tones.first_where(tone => tone.note.pitch_class() == pitch_class)
  tone.note.name()
}

// What follows the root is read without looking at the root, so it means the same on each.
pub fn parse(name: Str) -> Chord? {
  claim if read_note(name) is some((root, rest)) and read_suffix(rest) is some((formula, bass)) {
    result is some(chord) and is_spelled_out(chord, root, formula, bass)
  } else {
    result is none
  }

  (root, after_root) = try read_note(name)
  (formula, bass) = try read_suffix(after_root)
  spell_out(root, formula, bass)
}

// The chord has the formula's intervals above its root, and its bass, and no other note.
spec fn is_spelled_out(chord: Chord, root: Note, formula: Formula, bass: Note?) -> Bool {
  chord.root == root
    and chord.bass == bass
    and (every interval in formula.intervals { chord.has(raised(root, interval.semitones())) })
    and every tone in chord.tones {
      (tone.note == bass or is_in_formula(tone.note, root, formula))
        and (tone.is_essential or (chord.tones.size >= 4 and can_be_spared(tone.note, root)))
    }
}

spec fn raised(root: Note, semitones: Int) -> Int { (root.pitch_class() + semitones).floor_mod(12) }

spec fn is_in_formula(note: Note, root: Note, formula: Formula) -> Bool {
  note == root or any interval in formula.intervals {
    note.pitch_class() == raised(root, interval.semitones())
  }
}

// The plain fifth, the ninth and the major third. A seventh or an altered note never is.
spec fn can_be_spared(note: Note, root: Note) -> Bool {
  note.pitch_class() == raised(root, 7)
    or note.pitch_class() == raised(root, 2)
    or note.pitch_class() == raised(root, 4)
}

fn read_suffix(after_root: Str) -> (Formula, Note?)? {
  (quality, after_slash) = plainly_spelled(after_root)
  formula = try read_formula(quality)
  bass_name = after_slash else return (formula, none)
  (bass, "") = try read_note(bass_name) else return none
  (formula, some(bass))
}

fn spell_out(root: Note, formula: Formula, bass: Note?) -> Chord {
  claim is_spelled_out(result, root, formula, bass)

  var chord = Chord { root, tones: [Tone { note: root, is_essential: true }] }
  intervals = formula.intervals.sorted_by(it => it.degree)
  for at, interval in intervals {
    invariant every done in intervals[..at] { chord.has(raised(root, done.semitones())) }
    invariant every tone in chord.tones {
      is_in_formula(tone.note, root, formula)
        and (tone.is_essential or can_be_spared(tone.note, root))
    }

    chord.include(root.above(interval.degree, interval.semitones()), formula.needs(interval))
  }

  // This counts notes and not intervals, since the 2 and the 9 of Csus2add9 are one note.
  if chord.tones.size <= 3 {
    chord.tones = chord.tones.map(tone => Tone { ..tone, is_essential: true })
  }

  if bass is some(lowest) {
    chord.include(lowest, true)
    chord.bass = lowest
  }

  chord
}

fn Chord.include(edit self, note: Note, is_essential: Bool) {
  claim @root == old @root and @bass == old @bass and @tones.size >= old @tones.size
  claim @has(note.pitch_class()) and if is_essential { needs(@tones, note.pitch_class()) }
  claim every pitch_class: Int {
    if (old self).has(pitch_class) { @has(pitch_class) }
  }

  claim every tone in @tones {
    tone == Tone { note, is_essential } or any was in old @tones {
      was.note == tone.note and (tone.is_essential or not was.is_essential)
    }
  }

  match @tones.find_where(tone => tone.note.pitch_class() == note.pitch_class()) {
    some(at) => if is_essential { @tones[at].is_essential = true }
    none => @tones.push(Tone { note, is_essential })
  }
}
