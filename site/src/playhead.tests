import ./chart
import ./rhythm { Beats, Pattern }
import ./samples { harbor }

fn describe(name: Str, stroke: Stroke, time: F64) -> Text {
  how = match stroke {
    :strum(:down) => "↓"
    :strum(:up) => "↑"
    :pluck(count) => ":{count}"
  }

  "{name}{how} {(time * 1000.0).round() / 1000.0}"
}

// The strokes from `from` to `until` seconds, at 120.
fn strokes(
  text: Str,
  pattern: Pattern,
  until: F64,
  beats: Beats = 4,
  place: Int = 0,
  is_looping: Bool = false,
  from: F64 = 0.0,
) -> Text {
  song = chart.read(text)
  var head = start_at(song, place, 0.0), heard = List<Text>()
  while head.due < until + 0.0001 {
    cue = head.advance(song, Rhythm { tempo: 120, beats, pattern }, is_looping)
    if cue.stroke is some(stroke) and cue.time > from - 0.0001 {
      heard.push(describe(song.chord_at(cue.place).name, stroke, cue.time))
    }
  }

  heard.join(", ")
}

test "Beats is down on each beat, and at the start of each step" {
  expect strokes("| C G | F / / G |", :beats, 4.0)
    == "C↓ 0, C↓ 0.5, G↓ 1, G↓ 1.5, F↓ 2, F↓ 2.5, F↓ 3, G↓ 3.5, C↓ 4"
  expect strokes("| C G | F / / G |", :beats, 3.0, beats: 3)
    == "C↓ 0, C↓ 0.5, G↓ 0.75, G↓ 1, F↓ 1.5, F↓ 2, F↓ 2.5, G↓ 2.625, C↓ 3"
}

test "Folk keeps to the bar, wherever it starts" {
  expect strokes("| C G |", :folk, 1.9) == "C↓ 0, C↓ 0.5, C↑ 0.75, G↓ 1, G↑ 1.25, G↓ 1.5, G↑ 1.75"
  expect strokes("| C G |", :folk, 1.0, place: 1) == "G↓ 0, G↑ 0.25, G↓ 0.5, G↑ 0.75, C↓ 1"
  expect strokes("| C G |", :folk, 1.5, beats: 3) == "C↓ 0, C↓ 0.5, G↓ 0.75, G↑ 1.25, C↓ 1.5"
}

test "Picked counts from the start of each step, even off the beat or over a bar line" {
  expect strokes("| C D E |", :picked, 1.0)
    == "C:0 0, C:1 0.25, C:2 0.5, D:0 0.667, D:1 0.75, D:2 1"
  expect strokes("C", :picked, 2.0, from: 1.75) == "C:7 1.75, C:0 2"
  expect strokes("C /", :picked, 2.0, from: 1.75) == "C:7 1.75, C:8 2"
}

test "Harbor comes round at 28, and its chorus loops for a day without drifting" {
  expect strokes(harbor, :beats, 28.0, from: 27.0) == "F↓ 27, G↓ 27.5, Am↓ 28"
  expect strokes(harbor, :beats, 86_400.0, place: 4, is_looping: true, from: 86_399.5)
    == "G↓ 86399.5, C↓ 86400"
}

// Whether each slot of each bar is a slash.
type Bar = List<Bool> where 1 <= it.size <= 13
type Bars = List<Bar> where 1 <= it.size <= 4

// A plain model of README.md's rules for bars and patterns. It goes through each bar in parts so
// small that every name and half beat begins on one.
fn modeled(bars: [Bar], rhythm: Rhythm) -> List<(Text, Stroke, F64)> {
  var heard = List<(Text, Stroke, F64)>(), name = "", plucks = 0
  for bar, slots in bars {
    parts = slots.size * 2 * rhythm.beats
    for part in 0..parts {
      slot = part / (2 * rhythm.beats)
      begins = part % (2 * rhythm.beats) == 0 and (not slots[slot] or bar + slot == 0)
      beat = 1.0 + F64(part * rhythm.beats) / F64(parts)
      time = (F64(bar * rhythm.beats) + beat - 1.0) * 60.0 / F64(rhythm.tempo)
      if begins {
        name = if slots[slot] { "/" } else { "{bar}.{slot}" }
        plucks = 0
      }

      downs: List<F64> = if rhythm.pattern == :folk {
        [1.0, 2.0, 4.0]
      } else {
        [1.0, 2.0, 3.0, 4.0]
      }

      if rhythm.pattern == :picked {
        if begins or part % slots.size == 0 {
          heard.push((name, :pluck(plucks), time))
          plucks += 1
        }
      } else if begins or downs.has(beat) {
        heard.push((name, :strum(:down), time))
      } else if rhythm.pattern == :folk and [2.5, 3.5, 4.5].has(beat) {
        heard.push((name, :strum(:up), time))
      }
    }
  }

  heard
}

test "any bars are played as the model plays them" (bars: Bars, rhythm: Rhythm) {
  var line = ""
  for bar, slots in bars {
    for slot, is_slash in slots {
      line += if is_slash { "/ " } else { "{bar}.{slot} " }
    }

    line += "| "
  }

  (song, once) = (chart.read(line), modeled(bars, rhythm))
  length = F64(bars.size * rhythm.beats) * 60.0 / F64(rhythm.tempo)
  var head = start_at(song, 0, 0.0)
  for round in 0..2 {
    for (name, stroke, time) in once {
      var cue = head.advance(song, rhythm, false)
      while cue.stroke is none { cue = head.advance(song, rhythm, false) }
      expect song.chord_at(cue.place).name == name and cue.stroke == stroke
      expect (cue.time - time - F64(round) * length).abs() < 0.000_001
    }
  }
}
