import ./guitar { Guitar }
import ./session

view Page() {
  <main class="dark">
    <header class="row">
      <h1>"Strum " <em>"Any"</em> " Chord"</h1>
      <p class="muted wide-only">"Type a song’s chords. It finds the fingerings, in any tuning."</p>
    </header>
    <ChordField/>
    <Guitar/>
  </main>
}

view ChordField() {
  <form on.submit={Window.focus("guitar")}>
    <label class="input">
      "Chords"
      <input
        value={session.song.line}
        on.input={session.set_line(value)}
        placeholder="Am F C G"
        autocomplete="off"
        autocorrect="off"
        autocapitalize="words"
        spellcheck="false"
      />
    </label>
  </form>
}
