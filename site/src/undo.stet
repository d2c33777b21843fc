// Starts Undo afresh for another song. Undo is the browser's own, and it keeps a field's steps for
// as long as the field lasts, whatever is put in it. So the field has to be replaced.
import page
import ./session

// The text as she last left it in this tab, and how often another tab has written over hers.
var typed: Text? = none
var rewrites = 0

// This changes when any tab opens or starts a song, or another tab writes over her text.
live edition = (session.openings, @rewrites)

// Each field that shows part of the song takes its id and its key from one of these.
pub helper song_field(name: HtmlName) {
  pub live id = name
  pub live key = @edition

  // A field that's replaced hands the focus on to the new one.
  task keep_focus {
    restart on @edition

    if page.exists("#{name}:focus") { Window.focus(name) }
  }
}

// Call this before her text is saved, since saving can bring word of another tab's change.
pub fn note_typing(text: Str) { @typed = text }

pub fn note_outside_change() {
  if @typed is some(typed) and typed != session.text {
    @typed = none
    @rewrites += 1
  }
}
