// A stand-in for the speaker, by which page tests hear what's played.
import test_tabs { wait }
import ./notes { Pitch }
import ./pick { Strike }
import ./setup { StringIndex }
import ./speaker { Speaker, Timing }

// Just under a second into the test, its clock jumps by `stall` seconds, as if the page had stood
// still. If it has a `buffer`, the clock moves by that many seconds at a time, as a device's does.
pub data Ear { stall: F64 = 0.0, buffer: F64 = 0.0 }

pub Ear is Speaker {
  fn wake(self) {}

  fn now(self) -> F64 {
    time = F64(Clock.monotonic_micros()) / 1_000_000.0
    if @buffer > 0.0 { return (time / @buffer).ceil() * @buffer }
    if time < 0.9 { time } else { time + @stall }
  }

  fn buffer_seconds(self) -> F64 { @buffer }
  fn pluck(self, _pitch: Pitch, _strike: Strike, _timing: Timing) {}
  fn damp(self, _string: StringIndex, _time: F64) {}
  fn withdraw(self, _time: F64) {}
}

// The ear's clock catches up with the page's only at a frame, or at the end of a wait.
pub fn listen(time: Duration) {
  for _ in 0..time / 20ms { wait(20ms) }
}

// Every note so far, such as "A2 E3".
pub fn heard() -> Text {
  Speaker.pluck.calls
    .map(call => "{notes.usual_name(call.args.pitch)}{notes.octave(call.args.pitch)}")
    .join(" ")
}

pub fn strikes() -> List<Strike> { Speaker.pluck.calls.map(call => call.args.strike) }

pub fn damped() -> List<Int> { Speaker.damp.calls.map(call => Int(call.args.string)) }
