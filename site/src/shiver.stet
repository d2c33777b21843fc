// How a plucked string looks. A real one is too fast to see, so this is slower and wider.
import math { pi, tau }
import ./neck { saddle_x }
import ./notes { Pitch }

const visible_seconds = 3.0
const segments = 28

// A string's latest pluck. `age` is in seconds, and is negative until the pick arrives.
pub data Ring { pitch: Pitch, force: F64, age: F64 }

pub fn Ring.is_over(self) -> Bool { @age >= visible_seconds }

// From 0, at rest, to 1.
pub fn Ring.energy(self) -> F64 {
  if @age < 0.0 or @is_over() { return 0.0 }
  (0.4 + 0.6 * @force) * (1.0 - @age / visible_seconds).powi(2)
}

// SVG path commands for the string, from the fret at `from_x` to the saddle. The part behind the
// fret doesn't move.
pub fn Ring.wave(self, from_x: F64) -> Text {
  phase = tau * @age * F64(@pitch) / 4.5
  List
    .filled_by(segments + 1, at => {
      along = F64(at) / F64(segments)
      swing =
        [1.0, 2.0, 5.0].sum(mode => (pi * mode * along).sin() * (phase * mode.sqrt()).cos() / mode)
      "L {(from_x + along * (saddle_x - from_x)).to_fixed(0)} {(8.0 * @energy() * swing).to_fixed(1)}"
    })
    .join(" ")
}

// An SVG path round the blur that the string sweeps out.
pub fn Ring.blur(self, from_x: F64) -> Text {
  (left, right) = (from_x + 150.0, saddle_x - 150.0)
  depth = 14.0 * @energy()
  "M {from_x} 0 C {left} {depth} {right} {depth} {saddle_x} 0 C {right} {-depth} {left} {-depth} {from_x} 0"
}
