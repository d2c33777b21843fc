// Plays the synthesized strings through the browser. It's a port, so that a test can listen.
import browser
import random
import ./notes { Pitch }
import ./pick { Strike }
import ./setup { StringIndex, string_count }
import ./synth

part speaker/alarm, speaker/output, speaker/voices

// A wait can end late, so sound is planned this many seconds before it's due.
pub const usual_lead = 0.05

// Her own strikes count their delay from now. Play's are planned, and count it from `due`.
pub type Timing = by_hand | planned(due: F64)

// Times are in seconds, by the clock that the sound follows. One that has passed is taken as now.
pub port Speaker {
  // A browser allows sound only after a press, so call this at each one.
  wake()

  now() -> F64

  // The device takes this much sound at a time, so the clock jumps by as much.
  buffer_seconds() -> F64

  pluck(pitch: Pitch, strike: Strike, timing: Timing)

  // Stops a string at that time, along with any pluck of it that's to come after.
  damp(string: StringIndex, time: F64)

  // Drops the planned plucks that are to begin from that time on, and lets their strings ring on.
  withdraw(time: F64)
}

// How far ahead to plan. On slow output a wait can end a whole buffer late, and the device may take
// another before the stroke has been made.
pub fn lead() -> F64 { max(usual_lead, 2.0 * Speaker.buffer_seconds()) }

// When a stroke begins, if the clock says `now`.
pub fn Timing.start(self, now: F64) -> F64 {
  match self {
    :by_hand => now
    :planned(due) => due
  }
}

pub data WebSpeaker {}

pub WebSpeaker is Speaker {
  fn wake(self) { wake_output() }
  fn now(self) -> F64 { current_time() }
  fn buffer_seconds(self) -> F64 { output_buffer() }

  fn pluck(self, pitch: Pitch, strike: Strike, timing: Timing) {
    start_voice(pitch, strike, timing)
  }

  fn damp(self, string: StringIndex, time: F64) { stop_voice(string, time) }
  fn withdraw(self, time: F64) { drop_planned(time) }
}
