// Plays the synthesized strings through the browser. It's a port, so that a test can listen.
import browser
import random
import ./notes { Pitch }
import ./pick { Strike }
import ./setup { StringIndex, string_count }
import ./synth

pub port Speaker {
  // A browser allows sound only after a press, so call this at each one.
  wake()
  pluck(pitch: Pitch, strike: Strike)

  // Stops a string, along with any pluck of it that's yet to come.
  damp(string: StringIndex)
}

pub data WebSpeaker {}

pub WebSpeaker is Speaker {
  fn wake(self) { wake_output() }
  fn pluck(self, pitch: Pitch, strike: Strike) { start_voice(pitch, strike) }
  fn damp(self, string: StringIndex) { stop_voice(string) }
}

data Output { context: AudioContext, body: AudioNode }

// `start` is by the context's clock.
data Pluck { source: AudioBufferSourceNode, volume: GainNode, start: F64 }

// All of a string's plucks since it was last damped go through `damper`. `waiting` has any of them
// that may not have begun.
data Voice { latest: Pluck, waiting: List<Pluck>, damper: GainNode }

var opened: Output? = none
var voices: [Voice?; string_count] = [none; string_count]

fn wake_output() {
  if @opened is none and window.supports("AudioContext") { @opened = open_output() }
  if @opened is some(output) and output.context.state != :running { resume(output.context) }
}

fn start_voice(pitch: Pitch, strike: Strike) {
  output = @opened else return
  context = output.context
  samples = synth.pluck(notes.hertz(pitch), strike.attack, Random.below(1_000_000))
  buffer = AudioBuffer(length: samples.size, sample_rate: synth.sample_rate)
  buffer.copy_to_channel(samples, 0)

  start = context.current_time + strike.delay
  earlier = @voices[strike.string]
  var waiting = List<Pluck>()
  if earlier is some(voice) {
    fade_out(voice.latest.volume, voice.latest.source, start)
    waiting = voice.waiting_at(context.current_time)
  }

  source = AudioBufferSourceNode(context, buffer: buffer)
  volume = GainNode(context)
  damper = earlier?.damper else new_damper(output, strike.string)
  source.connect(volume)
  volume.connect(damper)
  source.start(start)
  latest = Pluck { source, volume, start }
  @voices[strike.string] = Voice { latest, waiting: waiting + [latest], damper }
}

fn stop_voice(string: StringIndex) {
  voice = @voices[string].take() else return
  now = voice.damper.context.current_time
  fade_out(voice.damper, voice.latest.source, now)

  // A pluck that began during the fade would be heard in the next chord.
  for pluck in voice.waiting_at(now) { pluck.volume.disconnect() }
}

fn Voice.waiting_at(self, time: F64) -> List<Pluck> {
  @waiting.filter(pluck => pluck.start >= time)
}

// If the browser refuses, the next press asks again.
action resume(context: AudioContext) {
  restart if running

  await context.resume() catch _ {}
}

// A sudden stop would click.
fn fade_out(volume: GainNode, source: AudioBufferSourceNode, time: F64) {
  volume.gain.set_target_at_time(0, time, 0.008)
  source.stop(time + 0.06)
}

fn new_damper(output: Output, string: StringIndex) -> GainNode {
  damper = GainNode(output.context)
  place = StereoPannerNode(output.context, pan: (F64(string) - 2.5) * 0.1)
  damper.connect(place)
  place.connect(output.body)
  damper
}

// The strings are heard through a wooden body, in a small room.
fn open_output() -> Output {
  context = AudioContext()
  air = BiquadFilterNode(context, type: :peaking, frequency: 105, q: 2, gain: 3)
  wood = BiquadFilterNode(context, type: :peaking, frequency: 215, q: 1.5, gain: 3)
  room = ConvolverNode(context, buffer: room_echo(context))
  room_volume = GainNode(context, gain: 0.4)
  limiter = DynamicsCompressorNode(context, threshold: -6, knee: 6, ratio: 16, attack: 0.002)
  air.connect(wood)
  wood.connect(limiter)
  wood.connect(room)
  room.connect(room_volume)
  room_volume.connect(limiter)
  limiter.connect(context.destination)
  Output { context, body: air }
}

// A second of muffled noise that dies away, which is different for each ear.
fn room_echo(context: AudioContext) -> AudioBuffer {
  echo = AudioBuffer(
    length: context.sample_rate,
    number_of_channels: 2,
    sample_rate: context.sample_rate,
  )
  length = echo.length
  for channel in 0..2 {
    var noise = random.new(channel), samples = List<F32>(), level = 0.0
    for at in 0..length {
      level += 0.3 * (noise.float() - 0.5 - level)
      samples.push(F32(level * (-7.0 * F64(at) / F64(length)).exp()))
    }

    echo.copy_to_channel(samples, channel)
  }

  echo
}
