// Where things are in the guitar's drawing. The thickest string is on top, as it is for a player,
// so that moving the pointer down makes a downstroke.
import ./setup { StringIndex }

pub const width = 1400.0
pub const height = 350.0
pub const middle = 175.0

pub const nut_x = 110.0
pub const saddle_x = 1290.0
pub const string_gap = 34.0

// Twelve frets halve a string's length. Fret 0 is the nut.
pub fn fret_x(fret: Int) -> F64 { saddle_x - (saddle_x - nut_x) / (F64(fret) / 12.0).exp2() }

// A finger, a capo or an inlay goes in the space before its fret.
pub fn space_x(fret: Int) -> F64 { ((fret_x(fret - 1) + fret_x(fret)) / 2.0).round() }

pub fn string_y(string: StringIndex) -> F64 { middle + (F64(string) - 2.5) * string_gap }

expect fret_x(0) == 110.0 and fret_x(12) == 700.0
expect string_y(0) == 90.0 and string_y(5) == 260.0
