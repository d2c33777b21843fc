// Synthesizes a plucked string, in the way of Karplus and Strong. A wave goes round a loop that's
// one period long, and comes back a little quieter and duller each time.
import random

pub const sample_rate = 32_000
pub const ring_seconds = 4

// A downstroke goes from the thick strings to the thin.
pub type Direction = down | up

// How a string is struck. `force` goes from 0, for the slowest stroke, to 1.
pub data Attack { force: F64, direction: Direction }

// `seed` varies the pick's scrape, so that no two plucks are quite alike.
pub fn pluck(hertz: F64, attack: Attack, seed: Int) -> List<F32> {
  var samples = List.filled(sample_rate * ring_seconds, F32(0.0))

  // A string swings in two planes, which differ slightly in pitch, and one dies away sooner.
  add_swing(edit samples, hertz * 1.0006, 2.2, attack, seed)
  add_swing(edit samples, hertz * 0.9998, 7.0, attack, seed)

  fade = sample_rate / 2
  for at in 0..fade { samples[samples.size - 1 - at] *= F32(F64(at) / F64(fade)) }
  samples
}

// `seconds` is how long it takes to fall to a thousandth.
fn add_swing(edit samples: [F32], hertz: F64, seconds: F64, attack: Attack, seed: Int) {
  keep = 0.001.pow(1.0 / (hertz * seconds))

  // A high note goes round more often, so it's dulled less each time.
  dulling = min(55.0 / hertz, 0.5)

  // A period isn't a whole number of samples. An all-pass filter supplies the rest, without which
  // the high notes would be out of tune.
  delay = F64(sample_rate) / hertz - dulling
  length = (delay - 0.5).floor().to_int() else panic("a pitch has a period")
  rest = delay - F64(length)
  all_pass = (1.0 - rest) / (1.0 + rest)

  var wave = first_wave(length, attack, seed)
  var at = 0, last_raw = 0.0, last_dulled = 0.0, tuned = 0.0
  for edit sample in samples {
    raw = wave[at]
    dulled = keep * (raw + dulling * (last_raw - raw))
    tuned = last_dulled + all_pass * (dulled - tuned)
    last_raw = raw
    last_dulled = dulled
    wave[at] = tuned
    sample += F32(raw)
    at = if at + 1 == length { 0 } else { at + 1 }
  }
}

// The pick leaves a pulse on the string, with some scrape. A harder stroke is louder, and has
// sharper edges. An upstroke is lighter and thinner, as if it were nearer the bridge.
fn first_wave(length: Int, attack: Attack, seed: Int) -> List<F64> {
  (pulse_width, weight, brightness) = match attack.direction {
    :down => (0.19, 1.0, 1.0)
    :up => (0.11, 0.9, 1.4)
  }

  loudness = weight * (0.07 + 0.13 * attack.force)
  sharpness = brightness * (0.12 + 0.45 * attack.force)

  var scrape = random.new(seed), wave = List<F64>(), level = 0.0
  for at in 0..length {
    pulse = if F64(at) < pulse_width * F64(length) { 1.0 } else { 0.0 }
    level += sharpness * (pulse + 0.5 * (scrape.float() - 0.5) - level)
    wave.push(level)
  }

  mean = wave.sum() / F64(length)
  wave.map(height => loudness * (height - mean))
}
