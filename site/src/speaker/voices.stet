// Each string's plucks, as nodes of the browser's audio.
part of speaker

// `start` is by the context's clock.
data Pluck { source: AudioBufferSourceNode, volume: GainNode, start: F64, is_planned: Bool }

// All of a string's plucks since it was last damped go through `damper`. `plucks` has the one
// that's ringing and any that are waiting, in the order in which they begin.
data Voice { plucks: List<Pluck> = [], damper: GainNode }

var voices: [Voice?; string_count] = [none; string_count]

// Voices that are due to be damped, but still have plucks to begin before then.
var ending = List<Voice>()

fn start_voice(pitch: Pitch, strike: Strike, timing: Timing) {
  output = @opened else return
  context = output.context
  samples = synth.pluck(notes.hertz(pitch), strike.attack, Random.below(1_000_000))
  buffer = AudioBuffer(length: samples.size, sample_rate: synth.sample_rate)
  buffer.copy_to_channel(samples, 0)

  now = context.current_time
  start = max(timing.start(now) + strike.delay, now)
  var voice = @voices[strike.string] else Voice { damper: new_damper(output, strike.string) }
  source = AudioBufferSourceNode(context, buffer: buffer)
  volume = GainNode(context)
  source.connect(volume)
  volume.connect(voice.damper)
  source.start(start)
  pluck = Pluck { source, volume, start, is_planned: timing is :planned(_) }

  // A stroke of hers takes over from a slower one that it overtakes.
  if not pluck.is_planned {
    voice.drop(other => not other.is_planned and other.start > start)
  }

  voice.plucks.insert(voice.plucks.partition_point(other => other.start <= start), pluck)
  voice.hand_over(now)
  @voices[strike.string] = voice
}

// Has each pluck ring until the next one begins, and forgets those that have been followed.
fn Voice.hand_over(edit self, now: F64) {
  @plucks.remove_range(0, @plucks.find_last_where(pluck => pluck.start < now) else 0)
  for at, pluck in @plucks {
    pluck.volume.gain.cancel_scheduled_values(now)
    match @plucks.get(at + 1) {
      some(next) => fade_out(pluck.volume, pluck.source, next.start)
      none => pluck.source.stop(pluck.start + F64(synth.ring_seconds))
    }
  }
}

fn Voice.withdraw(edit self, time: F64) { @drop(pluck => pluck.is_planned and pluck.start >= time) }

fn Voice.drop(edit self, is_dropped: fn(Pluck) -> Bool) {
  for pluck in @plucks {
    if is_dropped(pluck) { pluck.cancel() }
  }

  @plucks.retain(pluck => not is_dropped(pluck))
}

fn Pluck.cancel(self) {
  @source.stop(0)
  @volume.disconnect()
}

fn stop_voice(string: StringIndex, asked: F64) {
  var voice = @voices[string].take() else return
  now = current_time()
  time = max(asked, now)

  // A pluck that began during the fade would be heard in the next chord.
  voice.drop(pluck => pluck.start >= time)
  if voice.plucks.last() is some(latest) { fade_out(voice.damper, latest.source, time) }
  @ending.push(voice)
  @ending.retain(it => it.plucks.any(pluck => pluck.start >= now))
}

fn drop_planned(asked: F64) {
  now = current_time()
  time = max(asked, now)
  for edit voice in @ending { voice.withdraw(time) }
  for edit sounding in @voices {
    if edit sounding is some(voice) {
      voice.withdraw(time)
      voice.hand_over(now)
    }
  }
}

// A sudden stop would click.
fn fade_out(volume: GainNode, source: AudioBufferSourceNode, time: F64) {
  volume.gain.set_target_at_time(0, time, 0.008)
  source.stop(time + 0.06)
}

fn new_damper(output: Output, string: StringIndex) -> GainNode {
  damper = GainNode(output.context)
  place = StereoPannerNode(output.context, pan: (F64(string) - 2.5) * 0.1)
  damper.connect(place)
  place.connect(output.body)
  damper
}
