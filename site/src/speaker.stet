// Plays the synthesized strings through the browser. It's a port, so that a test can listen.
import browser
import random
import ./notes { Pitch }
import ./pick { Strike }
import ./setup { StringIndex, string_count }
import ./synth

// A wait can end late, so sound is planned this many seconds before it's due.
pub const usual_lead = 0.05

// Her own strikes count their delay from now. Play's are planned, and count it from `due`.
pub type Timing = by_hand | planned(due: F64)

// Times are in seconds, by the clock that the sound follows. One that has passed is taken as now.
pub port Speaker {
  // A browser allows sound only after a press, so call this at each one.
  wake()

  now() -> F64

  // The device takes this much sound at a time, so the clock jumps by as much.
  buffer_seconds() -> F64

  pluck(pitch: Pitch, strike: Strike, timing: Timing)

  // Stops a string at that time, along with any pluck of it that's to come after.
  damp(string: StringIndex, time: F64)

  // Drops the planned plucks that are to begin from that time on, and lets their strings ring on.
  withdraw(time: F64)
}

// How far ahead to plan. On slow output a wait can end a whole buffer late, and the device may take
// another before the stroke has been made.
pub fn lead() -> F64 { max(usual_lead, 2.0 * Speaker.buffer_seconds()) }

// When a stroke begins, if the clock says `now`.
pub fn Timing.start(self, now: F64) -> F64 {
  match self {
    :by_hand => now
    :planned(due) => due
  }
}

pub data WebSpeaker {}

pub WebSpeaker is Speaker {
  fn wake(self) { wake_output() }
  fn now(self) -> F64 { current_time() }
  fn buffer_seconds(self) -> F64 { output_buffer() }
  fn pluck(self, pitch: Pitch, strike: Strike, timing: Timing) { start_voice(pitch, strike, timing) }
  fn damp(self, string: StringIndex, time: F64) { stop_voice(string, time) }
  fn withdraw(self, time: F64) { drop_planned(time) }
}

data Output { context: AudioContext, body: AudioNode }

// `start` is by the context's clock.
data Pluck { source: AudioBufferSourceNode, volume: GainNode, start: F64, is_planned: Bool }

// All of a string's plucks since it was last damped go through `damper`. `plucks` has the one
// that's ringing and any that are waiting, in the order in which they begin.
data Voice { plucks: List<Pluck> = [], damper: GainNode }

var opened: Output? = none
var voices: [Voice?; string_count] = [none; string_count]

// The planned plucks that may not have begun, even of a string that's due to be damped.
var planned = List<Pluck>()

fn wake_output() {
  if @opened is none and window.supports("AudioContext") { @opened = open_output() }
  if @opened is some(output) and output.context.state != :running { resume(output.context) }
}

// In a browser with no sound, the cards and dots can still keep time.
fn current_time() -> F64 {
  output = @opened else return F64(Clock.monotonic_micros()) / 1_000_000.0
  output.context.current_time
}

// A browser that doesn't say is taken to have ordinary output.
fn output_buffer() -> F64 {
  output = @opened else return 0.0
  if output.context.supports("baseLatency") { output.context.base_latency } else { 0.0 }
}

// Waits for the speaker's clock, and may end a moment early or late. A browser holds back the
// timers of a hidden tab that's silent, as it is in a rest. But it still says at once when a sound
// has ended, so this plays one that has nothing in it.
//
// It's outside the port, since a test's speaker can't wait. With one of those it just sleeps.
pub fn wait_until(time: F64) {
  if @opened is some(output) {
    alarm = ConstantSourceNode(output.context, offset: 0)
    alarm.connect(output.context.destination)
    alarm.start()
    alarm.stop(time)
    _ = await alarm.next_ended()
  } else {
    seconds = max(time - Speaker.now(), 0.002)
    await sleep(Duration.from_float_seconds(seconds) else panic("a cue is due within a beat"))
  }
}

fn start_voice(pitch: Pitch, strike: Strike, timing: Timing) {
  output = @opened else return
  context = output.context
  samples = synth.pluck(notes.hertz(pitch), strike.attack, Random.below(1_000_000))
  buffer = AudioBuffer(length: samples.size, sample_rate: synth.sample_rate)
  buffer.copy_to_channel(samples, 0)

  now = context.current_time
  start = max(timing.start(now) + strike.delay, now)
  var voice = @voices[strike.string] else Voice { damper: new_damper(output, strike.string) }
  source = AudioBufferSourceNode(context, buffer: buffer)
  volume = GainNode(context)
  source.connect(volume)
  volume.connect(voice.damper)
  source.start(start)
  pluck = Pluck { source, volume, start, is_planned: timing is :planned(_) }
  if pluck.is_planned {
    @planned = @planned.filter(other => other.start >= now) + [pluck]
  } else {
    // A stroke of hers takes over from a slower one that it overtakes.
    voice.drop(other => not other.is_planned and other.start > start)
  }

  voice.plucks.insert(voice.plucks.partition_point(other => other.start <= start), pluck)
  voice.hand_over(now)
  @voices[strike.string] = voice
}

// Has each pluck ring until the next one begins, and forgets those that have been followed.
fn Voice.hand_over(edit self, now: F64) {
  @plucks.remove_range(0, @plucks.find_last_where(pluck => pluck.start < now) else 0)
  for at, pluck in @plucks {
    pluck.volume.gain.cancel_scheduled_values(now)
    match @plucks.get(at + 1) {
      some(next) => fade_out(pluck.volume, pluck.source, next.start)
      none => pluck.source.stop(pluck.start + F64(synth.ring_seconds))
    }
  }
}

fn Voice.drop(edit self, is_dropped: fn(Pluck) -> Bool) {
  for pluck in @plucks {
    if is_dropped(pluck) { pluck.cancel() }
  }

  @plucks.retain(pluck => not is_dropped(pluck))
}

fn Pluck.cancel(self) {
  @source.stop(0)
  @volume.disconnect()
}

fn stop_voice(string: StringIndex, asked: F64) {
  var voice = @voices[string].take() else return
  time = max(asked, current_time())

  // A pluck that began during the fade would be heard in the next chord.
  voice.drop(pluck => pluck.start >= time)
  if voice.plucks.last() is some(latest) { fade_out(voice.damper, latest.source, time) }
}

fn drop_planned(asked: F64) {
  now = current_time()
  time = max(asked, now)
  for pluck in @planned {
    if pluck.start >= time { pluck.cancel() }
  }

  @planned.retain(pluck => pluck.start < time)
  for edit sounding in @voices {
    if edit sounding is some(voice) {
      voice.plucks.retain(pluck => not pluck.is_planned or pluck.start < time)
      voice.hand_over(now)
    }
  }
}

// If the browser refuses, the next press asks again.
action resume(context: AudioContext) {
  restart if running

  await context.resume() catch _ {}
}

// A sudden stop would click.
fn fade_out(volume: GainNode, source: AudioBufferSourceNode, time: F64) {
  volume.gain.set_target_at_time(0, time, 0.008)
  source.stop(time + 0.06)
}

fn new_damper(output: Output, string: StringIndex) -> GainNode {
  damper = GainNode(output.context)
  place = StereoPannerNode(output.context, pan: (F64(string) - 2.5) * 0.1)
  damper.connect(place)
  place.connect(output.body)
  damper
}

// The strings are heard through a wooden body, in a small room.
fn open_output() -> Output {
  context = AudioContext()
  air = BiquadFilterNode(context, type: :peaking, frequency: 105, q: 2, gain: 3)
  wood = BiquadFilterNode(context, type: :peaking, frequency: 215, q: 1.5, gain: 3)
  room = ConvolverNode(context, buffer: room_echo(context))
  room_volume = GainNode(context, gain: 0.4)
  limiter = DynamicsCompressorNode(context, threshold: -6, knee: 6, ratio: 16, attack: 0.002)
  air.connect(wood)
  wood.connect(limiter)
  wood.connect(room)
  room.connect(room_volume)
  room_volume.connect(limiter)
  limiter.connect(context.destination)
  Output { context, body: air }
}

// A second of muffled noise that dies away, which is different for each ear.
fn room_echo(context: AudioContext) -> AudioBuffer {
  echo = AudioBuffer(
    length: context.sample_rate,
    number_of_channels: 2,
    sample_rate: context.sample_rate,
  )
  length = echo.length
  for channel in 0..2 {
    var noise = random.new(channel), samples = List<F32>(), level = 0.0
    for at in 0..length {
      level += 0.3 * (noise.float() - 0.5 - level)
      samples.push(F32(level * (-7.0 * F64(at) / F64(length)).exp()))
    }

    echo.copy_to_channel(samples, channel)
  }

  echo
}
