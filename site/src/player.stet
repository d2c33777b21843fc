// Plays the song in time.
import ./playhead { Cue }
import ./session
import ./speaker { Speaker, lead }
import ./strings

// A stroke that would be later than this is skipped.
const grace = 0.01

// The cues that have been taken but may not yet be due, in order.
var taken = List<Cue>()

pub var is_looping = false
pub live is_playing = keep_time.running

pub fn set_looping(is_on: Bool) { @is_looping = is_on }

pub fn toggle() {
  if @is_playing { stop() } else if session.spot is not none { keep_time() }
}

pub fn stop() {
  if not @is_playing { return }
  keep_time.stop()
  Speaker.withdraw(Speaker.now())
}

// She has chosen a step, so Play goes on from the start of that.
pub fn carry_on() {
  if not @is_playing { return }
  Speaker.withdraw(Speaker.now())
  strings.damp_changed_strings(Speaker.now())
  keep_time()
}

// Each cue is taken early, and its sound is planned for the very moment. The hand thus reaches each
// chord just before it's heard, as a real one does.
action keep_time() {
  restart if running

  Speaker.wake()
  @taken = []
  var head = playhead.start_at(session.chart, session.place, Speaker.now() + lead())
  loop {
    // This is read once, so that the page gets its turn even if the cues come too fast to play.
    horizon = Speaker.now() + lead()
    @taken = waiting_cues()
    while head.due <= horizon {
      cue = head.advance(session.chart, session.rhythm, @is_looping)
      @taken.push(cue)
      plan(cue)
    }

    await speaker.wait_until(head.due - lead())
  }
}

fn plan(cue: Cue) {
  session.follow(cue.place)
  strings.damp_changed_strings(cue.time)
  if Speaker.now() <= cue.time + grace { strings.play_cue(cue) }
}

fn waiting_cues() -> List<Cue> {
  now = Speaker.now()
  @taken.filter(cue => now <= cue.time)
}

// A new shape drops the old one's waiting plucks, so each stroke that hasn't begun is planned
// again.
task follow_new_shapes {
  restart on session.setup, session.pins

  if not @is_playing { return }
  waiting = waiting_cues()
  first = waiting.first() else return
  Speaker.withdraw(first.time)
  for cue in waiting { plan(cue) }
}

// `session` stops Play when she edits or opens a song in this tab. This is for the other changes
// that stop it: the beats, and another tab's text.
task stop_for_other_changes {
  restart on session.text, session.rhythm.beats

  stop()
}
