// The guitar and the hand that shapes are found for.
import json { Json }

pub const string_count = 6
pub const last_fret = 14

// Strings are counted from the thickest, which is 0.
pub type StringIndex = Int where 0 <= it < string_count
pub const all_strings: [StringIndex; string_count] = [0, 1, 2, 3, 4, 5]

// An open string can be tuned from E1 to E5, which is an octave past standard tuning at each end.
pub type OpenPitch = Int where 28 <= it <= 76
pub type Tuning = [OpenPitch; string_count]

// The fret that the capo is on, or 0 for none.
pub type Capo = Int where 0 <= it <= 9

// How many frets the hand covers, counting both ends. Fingers on frets 2 and 5 need a reach of 4.
pub type Reach = Int where 1 <= it <= 6

pub const standard_tuning: Tuning = [40, 45, 50, 55, 59, 64]

pub data Setup {
  tuning: Tuning = standard_tuning,
  capo: Capo = 0,
  reach: Reach = 4,
  allows_barres: Bool = true,
}

pub Setup is Json

pub fn Setup.retuned(take self, string: StringIndex, pitch: OpenPitch) -> Setup {
  @tuning[string] = pitch
  self
}
