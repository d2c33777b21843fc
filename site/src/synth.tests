import math { tau }
import ./notes

const firm = Attack { force: 0.9, direction: :down }
const gentle = Attack { force: 0.1, direction: :down }

fn power(samples: [F32]) -> F64 { samples.sum(sample => F64(sample * sample)) }

// The share of the power that's in changes from one sample to the next.
fn brightness(samples: [F32]) -> F64 {
  power(List.filled_by(3000, at => samples[at + 1] - samples[at])) / power(samples[..3000])
}

// How much of one frequency there is in the first two seconds.
fn strength(samples: [F32], hertz: F64) -> F64 {
  var across = 0.0, along = 0.0
  for at, sample in samples[..2 * sample_rate] {
    angle = tau * (hertz * F64(at) / F64(sample_rate)).floor_mod(1.0)
    across += F64(sample) * angle.cos()
    along += F64(sample) * angle.sin()
  }

  across.hypot(along)
}

test "every pitch on the guitar is within five cents of true" {
  hertz = notes.hertz(each(28..=90))
  samples = pluck(hertz, firm, 1)
  ten_cents = 1.0058
  on_pitch = strength(samples, hertz)
  expect on_pitch > 100.0
  expect on_pitch > strength(samples, hertz * ten_cents)
    and on_pitch > strength(samples, hertz / ten_cents)
}

test "a harder stroke is louder and brighter" {
  expect power(pluck(110.0, firm, 1)) > 3.0 * power(pluck(110.0, gentle, 1))
  expect brightness(pluck(110.0, firm, 1)) > 2.0 * brightness(pluck(110.0, gentle, 1))
}

test "an upstroke is lighter and brighter" {
  upstroke = pluck(110.0, Attack { ..firm, direction: :up }, 1)
  expect power(upstroke) < power(pluck(110.0, firm, 1))
  expect brightness(upstroke) > brightness(pluck(110.0, firm, 1))
}

test "a note leaves room for others, and dies away to nothing" {
  samples =
    pluck(notes.hertz(each(28, 52, 90)), Attack { force: 1.0, direction: each(:down, :up) }, 7)
  expect samples.all(sample => sample.abs() < 0.5)
  expect samples[samples.size - 100..].all(sample => sample.abs() < 0.0001)
}
