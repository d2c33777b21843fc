// The browser's sound output, its clock, and the body and room that the strings are heard through.
part of speaker

data Output { context: AudioContext, body: AudioNode }

var opened: Output? = none

fn wake_output() {
  if @opened is none and window.supports("AudioContext") { @opened = open_output() }
  if @opened is some(output) and output.context.state != :running { resume(output.context) }
}

// If the browser refuses, the next press asks again.
action resume(context: AudioContext) {
  restart if running

  await context.resume() catch _ {}
}

// In a browser with no sound, the cards and dots can still keep time.
fn current_time() -> F64 {
  output = @opened else return F64(Clock.monotonic_micros()) / 1_000_000.0
  output.context.current_time
}

// A browser that doesn't say is taken to have ordinary output.
fn output_buffer() -> F64 {
  output = @opened else return 0.0
  if output.context.supports("baseLatency") { output.context.base_latency } else { 0.0 }
}

// The strings are heard through a wooden body, in a small room.
fn open_output() -> Output {
  context = AudioContext()
  air = BiquadFilterNode(context, type: :peaking, frequency: 105, q: 2, gain: 3)
  wood = BiquadFilterNode(context, type: :peaking, frequency: 215, q: 1.5, gain: 3)
  room = ConvolverNode(context, buffer: room_echo(context))
  room_volume = GainNode(context, gain: 0.4)
  limiter = DynamicsCompressorNode(context, threshold: -6, knee: 6, ratio: 16, attack: 0.002)
  air.connect(wood)
  wood.connect(limiter)
  wood.connect(room)
  room.connect(room_volume)
  room_volume.connect(limiter)
  limiter.connect(context.destination)
  Output { context, body: air }
}

// A second of muffled noise that dies away, which is different for each ear.
fn room_echo(context: AudioContext) -> AudioBuffer {
  echo = AudioBuffer(
    length: context.sample_rate,
    number_of_channels: 2,
    sample_rate: context.sample_rate,
  )
  length = echo.length
  for channel in 0..2 {
    var noise = random.new(channel), samples = List<F32>(), level = 0.0
    for at in 0..length {
      level += 0.3 * (noise.float() - 0.5 - level)
      samples.push(F32(level * (-7.0 * F64(at) / F64(length)).exp()))
    }

    echo.copy_to_channel(samples, channel)
  }

  echo
}
