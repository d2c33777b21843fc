// Lets the player overrule the choice of shape for a chord.
import widgets/dialog
import ./chords { Chord }
import ./diagram { Diagram }
import ./own_shape
import ./player
import ./search
import ./session
import ./shapes { Shape }
import ./strings

pub view Alternatives(name: Str, chord: Chord, held: Shape?, on.close) {
  // A phone's keyboard would cover the shapes, so there the focus starts on the first of them.
  var is_touched = Window.matches_media("(pointer: coarse)")
  live capo = session.setup.capo
  live choices = search.choices(chord, session.pins.get(name), session.setup)

  fn choose(tab: Text?) {
    session.set_pin(name, tab)
    if not player.is_playing { strings.strum(:down, speed: 25.0) }
    on.close()
  }

  <dialog.Dialog class="alternatives" aria-label="Shapes for {name}" on.close={on.close()}>
    <h2>"Shapes for {name}"</h2>
    <p class="muted">
      "The most comfortable come first. Pin one, and it’s used for every {name}, with the other chords fitted around it."
    </p>
    <OwnShape chord={chord} autofocus={not @is_touched} on.pin={choose(value)}/>
    <div class="choices">
      for at, candidate in @choices key at {
        tab = candidate.shape.tab(@capo)
        <button
          class="plain choice"
          aria-pressed={held == candidate.shape}
          autofocus={@is_touched and at == 0}
          on.click={choose(tab)}
        >
          <Diagram shape={candidate.shape} capo={@capo}/>
          <small>{tab}</small>
        </button>
      }
    </div>
    <footer>
      if session.song.pins.has(name) { <button on.click={choose(none)}>"Unpin"</button> }
      <button on.click={on.close()}>"Close"</button>
    </footer>
  </dialog.Dialog>
}

view OwnShape(chord: Chord, autofocus: Bool, on.pin: Text) {
  var typed = ""
  var problem: Text? = none

  fn pin() {
    tab = own_shape.pin_for(@typed, chord, session.setup) catch refusal {
      @problem = refusal.sentence
      Window.focus("own-shape")
      return
    }

    on.pin(tab)
  }

  <form class="own" on.submit={pin()}>
    <label for="own-shape">"Your own shape"</label>
    <input
      id="own-shape"
      value={edit @typed}
      on.input={@problem = none}
      autofocus={autofocus}
      aria-invalid={@problem is not none}
      aria-describedby="own-shape-note"
      autocomplete="off"
      autocorrect="off"
      autocapitalize="off"
      spellcheck="false"
    />
    <button>"Pin"</button>
    <div id="own-shape-note" class="note">
      if @problem is some(sentence) {
        <p class="danger" role="alert">{sentence}</p>
      } else {
        <p class="muted">
          "Six frets, thickest string first and counted from the capo, such as x32010."
        </p>
      }
    </div>
  </form>
}
