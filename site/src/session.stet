// The song that's being worked on, and the player's place in it.
import ./line { names_in }
import ./setup { Setup, all_strings }
import ./song { Song, arrange }

pub var song = Song { line: "C G/B Am Em F C/G Dm7 G7" }
var cursor = 0

pub live setup = @song.setup
live names = names_in(@song.line)
pub live steps = arrange(@names, @setup, @song.pins)

pub live place = min(@cursor, max(@steps.size - 1, 0))
pub live step = @steps.get(@place)
pub live shape = @step?.shape

// What each string would sound if it were struck now.
pub live pitches = all_strings.map(string => @shape?.pitch(string, @setup))

pub fn set_line(line: Str) {
  @song.line = line

  // If the line has shrunk, the place mustn't jump ahead when it grows again.
  @cursor = @place
}

pub fn go_to(at: Int) { @cursor = at }

// The line goes round, as a verse does.
pub fn step_by(count: Int) {
  if not @steps.is_empty() { go_to((@place + count).floor_mod(@steps.size)) }
}

pub fn set_setup(changed: Setup) { @song.setup = changed }

pub fn set_pin(name: Str, tab: Text?) {
  match tab {
    some(chosen) => @song.pins[name] = chosen
    none => _ = @song.pins.swap_remove(name)
  }
}
