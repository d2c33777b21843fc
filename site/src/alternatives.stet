// Lets the player overrule the choice of shape for a chord.
import widgets/dialog
import ./chords { Chord }
import ./diagram { Diagram }
import ./player
import ./search
import ./session
import ./shapes { Shape }
import ./strings

pub view Alternatives(name: Str, chord: Chord, held: Shape?, on.close) {
  live capo = session.setup.capo
  live choices = search.choices(chord, session.pins.get(name), session.setup)

  fn choose(tab: Text?) {
    session.set_pin(name, tab)
    if not player.is_playing { strings.strum(:down, speed: 25.0) }
    on.close()
  }

  <dialog.Dialog class="alternatives" aria-label="Shapes for {name}" on.close={on.close()}>
    <h2>"Shapes for {name}"</h2>
    <p class="muted">
      "The most comfortable come first. Pin one, and it’s used for every {name}, with the other chords fitted around it."
    </p>
    <div class="choices">
      for at, candidate in @choices key at {
        tab = candidate.shape.tab(@capo)
        <button class="plain choice" aria-pressed={held == candidate.shape} on.click={choose(tab)}>
          <Diagram shape={candidate.shape} capo={@capo}/>
          <small>{tab}</small>
        </button>
      }
    </div>
    <footer>
      if session.song.pins.has(name) { <button on.click={choose(none)}>"Unpin"</button> }
      <button on.click={on.close()}>"Close"</button>
    </footer>
  </dialog.Dialog>
}
