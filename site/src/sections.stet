// The song's sections, as a row of buttons.
import ./chart { Section }
import ./session

// When the row overflows, this is a button and the gap after it, as sections.css has them.
const section_spacing = 110

pub view Sections() {
  task keep_current_in_view {
    restart on session.spot?.section

    Window.scroll("sections", max((session.spot?.section else 0) - 1, 0) * section_spacing, 0)
  }

  <nav id="sections" class="sections" aria-label="Sections">
    for at, section in session.chart.sections key at {
      <button
        class="plain section"
        class.silent={section.size == 0}
        disabled={section.size == 0}
        aria-current={if at == session.spot?.section { "location" }}
        title={if section.size == 0 { "It has no chords, and no earlier section has its name." }}
        on.click={session.go_to(session.chart.starts[at])}
      >
        <span>{label(section)}</span>
        if section.size == 0 {
          <small>"No chords"</small>
        } else if section.times > 1 {
          <small>"×{section.times}"</small>
        }
      </button>
    }
  </nav>
}

pub fn label(section: Section) -> Text { section.name else "Start" }
