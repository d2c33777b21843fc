// The song that's being worked on, and the player's place in it.
import storage
import ./catalog { Catalog }
import ./chart
import ./player
import ./rhythm { Rhythm }
import ./setup { Setup, all_strings }
import ./song { Song, arrange }
import ./songbook { Songbook }
import ./undo

live book = storage.slot("songbook", Songbook {}, on.outside_change: undo.note_outside_change())
var cursor = 0
var searched = Catalog()

pub live song = @book.value.current
pub live earlier_songs = @book.value.earlier
pub live openings = @book.value.openings
pub live setup = @song.setup
pub live rhythm = @song.rhythm
pub live pins = @song.pins
pub live text = @song.text
pub live chart = chart.read(@text)
live names = @chart.names()

// There's one for each written chord, which is played every time round.
pub live steps = arrange(@names, @setup, @pins, @searched)

// A place is a position in the playing order.
pub live place = min(@cursor, max(@chart.size() - 1, 0))
pub live spot = if @chart.size() > 0 { @chart.at(@place) } else { none }
pub live step = if @spot is some(spot) { @steps.get(spot.chord) } else { none }
pub live shape = @step?.shape

// What each string would sound if it were struck now.
pub live pitches = all_strings.map(string => @step?.pitches[string])

pub fn set_text(edited: Str) {
  player.stop()  // Any edit stops it, even one that leaves the text as it was.
  @searched = @searched.updated(chart.read(edited).names(), @setup, @pins)
  seen = @openings
  @book.change(it => it.set_text(edited, seen))

  // If the song has shrunk, the place mustn't jump ahead when it grows again.
  @cursor = @place
}

pub fn go_to(at: Int) {
  @cursor = at
  player.carry_on()
}

// Play has reached this place by itself.
pub fn follow(at: Int) { @cursor = at }

pub fn go_to_chord(chord: Int) { go_to(@chart.place_of(chord, @spot else return)) }

// The song goes round.
pub fn step_by(count: Int) {
  if @chart.size() > 0 { go_to((@place + count).floor_mod(@chart.size())) }
}

pub fn set_setup(changed: Setup) { @book.change(it => it.current.setup = changed) }

pub fn set_rhythm(changed: Rhythm) { @book.change(it => it.current.rhythm = changed) }

pub fn set_pin(name: Str, tab: Text?) {
  @book.change(it => match tab {
    some(chosen) => it.current.pins[name] = chosen
    none => _ = it.current.pins.swap_remove(name)
  })
}

pub fn open(other: Song) { switch_song(it => it.open(other)) }

pub fn start_new() { switch_song(it => it.start_new()) }

fn switch_song(change: pure fn(edit Songbook)) {
  player.stop()  // Otherwise `go_to` would have it carry on in the other song.
  @book.change(change)
  go_to(0)
}
