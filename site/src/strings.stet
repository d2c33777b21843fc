// What the strings are doing. All of the page's sound starts in `play`.
import browser
import ./neck
import ./pick { Pick, Strike }
import ./playhead { Cue }
import ./session
import ./setup { StringIndex, all_strings, string_count }
import ./shiver { Ring }
import ./song { Step }
import ./speaker { Speaker, Timing }
import ./synth { Direction }

// In strings a second.
const usual_speed = 55.0

pub var rings: [Ring?; string_count] = [none; string_count]
pub var has_played = false

// Each pointer that's down is a pick, so several fingers can pluck at once.
var picks = Map<Int, Pick>()

// Every page test checks this after each event, whatever it was that changed the chord.
tested claim every string in all_strings {
  if @rings[string] is some(ring) { session.pitches[string] == ring.pitch }
}

fn play(strikes: [Strike], timing: Timing) {
  claim never uses Speaker.pluck except [pluck]
  claim before pluck(step, _, _) { identical(session.step, some(step)) }

  Speaker.wake()
  damp_changed_strings(timing.start(Speaker.now()))
  for strike in strikes { pluck(session.step else return, strike, timing) }
}

fn pluck(step: Step, strike: Strike, timing: Timing) {
  claim before Speaker.pluck(pitch, struck, _) {
    step.pitches[struck.string] == pitch
      and step.shape is not none
      and song.names_a_chord_with(step.name, pitch)
  }

  pitch = step.pitches[strike.string] else return
  Speaker.pluck(pitch, strike, timing)

  // The shiver keeps up with the hand. On slow output it would otherwise never be seen, since the
  // string's next pluck is planned before this one is due.
  now = Speaker.now()
  wait = strike.delay + min(timing.start(now) - now, speaker.usual_lead)
  @rings[strike.string] = Ring { pitch, force: strike.attack.force, age: -wait }
  @has_played = true
}

// A note rings on into the next chord only if the new shape has that same note on that string.
pub fn damp_changed_strings(time: F64) {
  for string in all_strings {
    if @rings[string] is some(ring) and session.pitches[string] != ring.pitch {
      Speaker.damp(string, time)
      @rings[string] = none
    }
  }
}

task follow_the_hand {
  restart on session.pitches

  damp_changed_strings(Speaker.now())
}

task age_rings {
  run while @rings.any(latest => latest is some(ring) and not ring.is_over())

  var last_frame = await Window.next_frame()
  loop {
    now = await Window.next_frame()
    for edit latest in @rings {
      if edit latest is some(ring) { ring.age += (now - last_frame) / 1000.0 }
    }

    last_frame = now
  }
}

// Strums the strings that the shape sounds, at a speed in strings a second.
pub fn strum(direction: Direction, speed: F64 = usual_speed) {
  play(pick.sweep(sounding_strings(), direction, speed), :by_hand)
}

fn sounding_strings() -> List<StringIndex> {
  all_strings.filter(string => session.pitches[string] is not none)
}

// Plans the cue's stroke, on the shape that the hand holds.
pub fn play_cue(cue: Cue) {
  stroke = cue.stroke else return
  sounding = sounding_strings()
  if sounding.is_empty() { return }
  var strikes = match stroke {
    :strum(direction) => pick.sweep(sounding, direction, usual_speed)
    :pluck(count) => pick.tap([sounding[count % sounding.size]])
  }

  // A strum is hurried if need be, so that it's over well before the next cue, and the next step.
  hurry = min(cue.seconds / 2.0 / (F64(string_count) / usual_speed), 1.0)
  for edit strike in strikes { strike.delay *= hurry }
  play(strikes, :planned(cue.time))
}

pub fn tap(string: StringIndex) { play(pick.tap([string]), :by_hand) }

pub fn press(event: PointerEvent) {
  if event.button != 0 { return }
  Speaker.wake()
  @picks[event.id] = Pick { y: drawing_y(event), time: event.time_stamp }
}

pub fn drag(event: PointerEvent) {
  var held = @picks.get(event.id) else return
  if not is_held(event) {
    cancel(event)
    return
  }

  strikes = held.move_to(drawing_y(event), event.time_stamp)
  @picks[event.id] = held
  play(strikes, :by_hand)
}

pub fn lift(event: PointerEvent) {
  if @picks.swap_remove(event.id) is some(held) { play(held.lift(), :by_hand) }
}

pub fn cancel(event: PointerEvent) { _ = @picks.swap_remove(event.id) }

// A button that's let go in another window may never be reported.
task drop_picks {
  loop {
    await Window.wait_for(["blur"])
    @picks = Map()
  }
}

// A mouse button's release can go unreported, as when a context menu takes it.
fn is_held(event: PointerEvent) -> Bool {
  event.touch or browser.event_of(event.handle)?.as<browser.PointerEvent>()?.buttons != 0
}

fn drawing_y(event: PointerEvent) -> F64 { event.y * neck.width / event.width }
