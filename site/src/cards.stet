// The song's written chords, as a row of cards to step through.
import icons { Icon }
import ./diagram { Diagram }
import ./session
import ./song { Step }

// A card and the gap after it, in pixels, as cards.css has them.
const card_spacing = 114

pub view Cards() {
  // Only the row scrolls, since moving the page would pull the strings from under the pointer.
  task keep_current_in_view {
    restart on session.spot?.chord

    Window.scroll("cards", max((session.spot?.chord else 0) - 1, 0) * card_spacing, 0)
  }

  if session.steps.is_empty() {
    <p class="cards blank muted">
      "Type a few chords above, such as Am F C G, and their shapes appear here."
    </p>
  } else {
    <ol id="cards" class="cards" aria-label="The song’s chords">
      for at, step in session.steps key at {
        <li><Card at={at} step={step}/></li>
      }
    </ol>
  }
}

view Card(at: Int, step: Step) {
  live capo = session.setup.capo

  <button
    class="plain chord"
    class.silent={step.is_marked()}
    aria-current={if at == session.spot?.chord { "step" }}
    aria-label="{step.name}: {step.shape?.tab(@capo) else why_silent(step)}"
    on.click={session.go_to_chord(at)}
  >
    <strong>{step.name}</strong>
    if session.song.is_pinned(step) { <span class="pinned"><Icon name={icons.pin}/></span> }
    if step.shape is some(shape) {
      <Diagram shape={shape} capo={@capo}/>
    } else {
      <span class="trouble"><Icon name={icons.volume_x}/>{why_silent(step)}</span>
    }
  </button>
}

fn why_silent(step: Step) -> Str {
  if step.is_rest() { return "Rest" }
  if step.chord is none { "Unknown chord" } else { "No shape" }
}
