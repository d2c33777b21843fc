// Says what the guitar is holding, and has the buttons that step through the song.
import icons { Icon }
import ./alternatives { Alternatives }
import ./chords { Chord }
import ./player
import ./session
import ./setup { Setup }
import ./shapes { Shape }
import ./song { Step }

pub view Caption() {
  // The written chord whose shapes are showing, and its name. Play may have gone on from it.
  var choosing: (Int, Text)? = none
  live is_stuck = session.chart.size() < 2

  // Another tab or a link can change the chord while its shapes are showing.
  task close_old_choices {
    restart on session.step?.name, player.is_playing

    if not player.is_playing and session.step?.name != @choosing?.1 { @choosing = none }
  }

  fn show_choices() {
    @choosing = (session.spot?.chord else return, session.step?.name else return)
  }

  <section class="caption" aria-label="Current chord">
    <div class="holding" role="status" aria-live={if player.is_playing { "off" }}>
      if session.step is some(step) {
        <h2 class.silent={step.is_marked()}>{step.name}</h2>
        <p>{describe(step, session.setup)}</p>
      }
    </div>
    <div class="row">
      <button class="ghost" disabled={session.shape is none} on.click={show_choices()}>
        <Icon name={icons.hand}/>"Other shapes"
      </button>
      <button
        class="icon"
        aria-label="Previous chord"
        disabled={@is_stuck}
        on.click={session.step_by(-1)}
      >
        <Icon name={icons.chevron_left}/>
      </button>
      <button
        class="next"
        aria-label="Next chord"
        disabled={@is_stuck}
        on.click={session.step_by(1)}
      >
        "Next chord" <kbd class="wide-only">"Space"</kbd>
      </button>
    </div>
  </section>
  if @choosing is some((at, name)) and chords.parse(name) is some(chord) {
    <Alternatives
      name={name}
      chord={chord}
      held={session.steps.get(at)?.shape}
      on.close={@choosing = none}
    />
  }
}

fn describe(step: Step, setup: Setup) -> Text {
  if step.is_rest() { return "A rest, with no chord." }
  chord = step.chord
    else return "This name isn’t known, so it’s silent. Try one like Bb, F#m7, Dsus4 or C/G."
  shape = step.shape else {
    barres = if setup.allows_barres { "" } else { "barres, " }
    return "No shape was found, so it’s silent. Try {barres}a wider reach, another tuning or a simpler chord."
  }

  describe_notes(shape, chord, setup)
}

fn describe_notes(shape: Shape, chord: Chord, setup: Setup) -> Text {
  sounding = shape.pitches(setup).map(pitch => pitch % 12)
  var played = List<Text>(), left_out = List<Text>()
  for tone in chord.tones {
    edit names = if sounding.has(tone.note.pitch_class()) { played } else { left_out }
    names.push(tone.note.name())
  }

  played.join(" · ") + if left_out.is_empty() { "" } else { " (without {left_out.join(" or ")})" }
}
