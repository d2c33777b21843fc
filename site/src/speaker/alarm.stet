// Wakes Play when its next cue is near.
part of speaker

// Waits for the speaker's clock, and may end a moment early or late. A browser holds back the
// timers of a hidden tab that's silent, as it is in a rest. But it still says at once when a sound
// has ended, so this plays one that has nothing in it.
//
// It's outside the port, since a test's speaker can't wait. With one of those it just sleeps.
pub fn wait_until(time: F64) {
  if @opened is some(output) {
    alarm = ConstantSourceNode(output.context, offset: 0)
    alarm.connect(output.context.destination)
    alarm.start()
    alarm.stop(time)
    _ = await alarm.next_ended()
  } else {
    seconds = max(time - Speaker.now(), 0.002)
    await sleep(Duration.from_float_seconds(seconds) else panic("a cue is due within a beat"))
  }
}
