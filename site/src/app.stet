import widgets/toasts
import ./caption { Caption }
import ./cards { Cards }
import ./guitar { Guitar }
import ./keys
import ./prompt { Prompt }
import ./sections { Sections }
import ./session
import ./settings { Settings }
import ./speaker { Speaker, WebSpeaker }
import ./strings
import ./toolbar { Toolbar }
import ./transport { Transport }
import ./undo

with Speaker = WebSpeaker {}

// No handler or task can pluck a string but by `play`. package.stet rules out other ways to make
// sound.
claim never uses Speaker.pluck except [strings.play]

view Page() {
  <main class="dark" on.keydown={keys.press(event)}>
    <header class="row">
      <h1>"Strum " <em>"Any"</em> " Chord"</h1>
      <p class="muted wide-only">"Type a song’s chords. It finds the fingerings, in any tuning."</p>
      <Toolbar/>
    </header>
    <div class="song">
      <ChordField/>
      <div class="chart">
        if session.chart.sections.any(section => section.name is not none) { <Sections/> }
        <Cards/>
      </div>
      <Transport/>
      <Prompt/>
    </div>
    <Guitar/>
    <Caption/>
    <Settings/>
    <toasts.ToastList/>
  </main>
}

view ChordField() {
  live field = undo.song_field("chords")

  <div class="field">
    <textarea
      id={@field.id}
      aria-label="Chords"
      key={@field.key}
      value={session.text}
      on.input={
        undo.note_typing(value)
        session.set_text(value)
      }
      on.keydown.escape={Window.focus("guitar")}
      placeholder="Type your chords here…"
      autocomplete="off"
      autocorrect="off"
      autocapitalize="words"
      spellcheck="false"
    ></textarea>
    <small class="wide-only">"Press Escape when you’re ready to play"</small>
  </div>
}
