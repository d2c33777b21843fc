// Walks through a song in time, and says what's due when.
import ./chart { Chart }
import ./rhythm { Rhythm, Stroke }

// The start of a step, or a later half beat in it. `time` is in seconds, by the speaker's clock,
// and `seconds` is how long it is until the next cue.
pub data Cue { place: Int, stroke: Stroke?, time: F64, seconds: F64 }

// Where and when the next cue is due. If `tick` is the step's end, that cue begins another step,
// which isn't chosen until then, since she may yet turn the loop on or off.
pub data Playhead { place: Int, tick: Int, due: F64 }

pub fn start_at(chart: Chart, place: Int, due: F64) -> Playhead {
  Playhead { place, tick: chart.chord_at(place).span.start, due }
}

// Each cue is timed from when the last was due, and not from when it was played, so nothing drifts.
pub fn Playhead.advance(edit self, chart: Chart, rhythm: Rhythm, is_looping: Bool) -> Cue {
  // It leaves a step just when that has had all of its time, and enters the next at its start.
  spec was_over = old @tick == chart.chord_at(old @place).span.end
  spec its_place = if was_over { chart.after(old @place, is_looping) } else { old @place }
  spec its_span = chart.chord_at(its_place).span
  spec from = if was_over { its_span.start } else { old @tick }
  claim result.place == @place == its_place and 0 <= @place < chart.size()
  claim @tick <= its_span.end and if 0 <= from < its_span.end { @tick > from }

  // It passes over no half beat, and the clock goes on by just the ticks that it has covered.
  claim every tick in from + 1..@tick {
    if from >= 0 { tick % rhythm.half_beat() != 0 }
  }

  claim identical(result.time, old @due)
  claim identical(@due, old @due + rhythm.seconds(@tick - from))

  if @tick == chart.chord_at(@place).span.end {
    self = start_at(chart, chart.after(@place, is_looping), @due)
  }

  span = chart.chord_at(@place).span
  next = min((@tick / rhythm.half_beat() + 1) * rhythm.half_beat(), span.end)
  seconds = rhythm.seconds(next - @tick)
  cue = Cue { place: @place, stroke: rhythm.stroke_at(@tick, span), time: @due, seconds }
  @tick = next
  @due += seconds
  cue
}
