// The song's written chords, as a row of cards to step through.
import icons { Icon }
import ./bars { starts_a_bar }
import ./chart { Chart }
import ./diagram { Diagram }
import ./session
import ./song { Step }

// A card and the gap after it, in pixels, as cards.css has them.
const card_spacing = 114

pub view Cards() {
  live margins = margins_of(session.chart)

  // Only the row scrolls, since moving the page would pull the strings from under the pointer.
  task keep_current_in_view {
    restart on session.spot?.chord

    Window.scroll("cards", max((session.spot?.chord else 0) - 1, 0) * card_spacing, 0)
  }

  if session.steps.is_empty() {
    <p class="cards blank muted">
      "Type a few chords, such as Am F C G, and their shapes appear here."
    </p>
  } else {
    <ol id="cards" class="cards" aria-label="The song’s chords">
      for at, step in session.steps key at {
        margin = @margins[at]
        <li class.bar={margin.starts_bar}>
          <p class="margin"><span>{margin.heading}</span><b>{margin.after}</b></p>
          <Card at={at} step={step}/>
        </li>
      }
    </ol>
  }
}

// What's written round a card: a bar line, a section's name, and then any slashes and repeat.
data Margin { starts_bar: Bool, heading: Text = "", after: Text }

fn margins_of(chart: Chart) -> List<Margin> {
  var margins = chart.written.map(chord => Margin {
    starts_bar: starts_a_bar(chord.span.start),
    after: chord.slashes.map(tick => if starts_a_bar(tick) { "| /" } else { "/" }).join(" "),
  })

  for line in chart.lines {
    if line.times > 1 { margins[line.end - 1].after += " ×{line.times}" }
  }

  // A replay has no cards of its own, so the earliest heading is the one that's left.
  for at, section in reverse chart.sections {
    if section.size > 0 {
      margins[chart.at(chart.starts[at]).chord].heading = section.name else ""
    }
  }

  margins
}

view Card(at: Int, step: Step) {
  live capo = session.setup.capo

  <button
    class="plain chord"
    class.silent={step.is_marked()}
    aria-current={if at == session.spot?.chord { "step" }}
    aria-label="{step.name}: {step.shape?.tab(@capo) else why_silent(step)}"
    on.click={session.go_to_chord(at)}
  >
    <strong>{step.name}</strong>
    if session.song.is_pinned(step) { <span class="pinned"><Icon name={icons.pin}/></span> }
    if step.shape is some(shape) {
      <Diagram shape={shape} capo={@capo}/>
    } else {
      <span class="trouble"><Icon name={icons.volume_x}/>{why_silent(step)}</span>
    }
  </button>
}

fn why_silent(step: Step) -> Str {
  if step.is_rest() { return "Rest" }
  if step.chord is none { "Unknown chord" } else { "No shape" }
}
