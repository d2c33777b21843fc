// The controls for the rhythm, the tuning, the capo and the hand.
import icons { Icon }
import widgets/menus
import widgets/toasts
import ./notes
import ./rhythm { Beats, Pattern, Rhythm, Tempo }
import ./session
import ./setup { Capo, OpenPitch, Reach, Setup, StringIndex, all_strings, string_count }
import ./tunings { NamedTuning }
import ./undo

pub view Settings() {
  live now = session.setup

  <section class="settings" aria-label="Rhythm, guitar and hand">
    <RhythmSettings/>
    <div class="group tuning" role="group" aria-label="Open strings">
      <h3>"Tuning"</h3>
      <div class="row">
        <TuningMenu/>
        <div class="pegs">
          for string in all_strings { <Peg string={string}/> }
        </div>
      </div>
    </div>
    <div class="group capo">
      <h3>"Capo"</h3>
      <Stepper
        less={Capo.of(@now.capo - 1)}
        more={Capo.of(@now.capo + 1)}
        less_label="Lower the capo"
        more_label="Raise the capo"
        on.change={session.set_setup(Setup { ..session.setup, capo: value })}
      >
        if @now.capo == 0 { "None" } else { "Fret {@now.capo}" }
      </Stepper>
    </div>
    <div class="group reach">
      <h3>"Your reach"</h3>
      <Stepper
        less={Reach.of(@now.reach - 1)}
        more={Reach.of(@now.reach + 1)}
        less_label="Narrow the reach"
        more_label="Widen the reach"
        on.change={session.set_setup(Setup { ..session.setup, reach: value })}
      >
        {@now.reach.with_noun("fret", "frets")}
      </Stepper>
    </div>
    <div class="group">
      <h3>"Barres"</h3>
      <input
        type="checkbox"
        role="switch"
        aria-label="Barres"
        checked={@now.allows_barres}
        on.change={allow_barres(checked)}
        on.keydown.enter={allow_barres(not session.setup.allows_barres)}
      />
    </div>
  </section>
}

const beat_counts: [Beats; 2] = [3, 4]

view RhythmSettings() {
  var refusals = 0
  live now = session.rhythm
  live tempo_field = undo.song_field("tempo")

  fn set_tempo(typed: Str) {
    if typed.to_int() is some(number) and Tempo.of(number) is some(tempo) {
      session.set_rhythm(Rhythm { ..session.rhythm, tempo })
    } else {
      toasts.show("The tempo has to be a whole number from 40 to 240.", kind: :error)

      // A new key replaces the field, which then shows the tempo that's kept.
      @refusals += 1
    }
  }

  <div class="rhythm">
    <div class="group">
      <h3>"Tempo"</h3>
      <input
        id={@tempo_field.id}
        class="tempo"
        type="number"
        aria-label="Tempo"
        min="40"
        max="240"
        key={(@tempo_field.key, @refusals)}
        value="{@now.tempo}"
        on.change={set_tempo(value)}
        on.keydown.enter={Window.focus("guitar")}
        on.keydown.escape={Window.focus("guitar")}
      />
    </div>
    <div class="group">
      <h3>"In a bar"</h3>
      <div class="segmented" role="group" aria-label="Beats in a bar">
        for beats in beat_counts {
          <button
            aria-label="{beats} beats"
            aria-pressed={beats == @now.beats}
            on.click={session.set_rhythm(Rhythm { ..session.rhythm, beats })}
          >
            "{beats}"
          </button>
        }
      </div>
    </div>
    <div class="group">
      <h3>"Pattern"</h3>
      <div class="segmented" role="group" aria-label="Pattern">
        for pattern in Pattern.all {
          <button
            aria-pressed={pattern == @now.pattern}
            on.click={session.set_rhythm(Rhythm { ..session.rhythm, pattern })}
          >
            {pattern.title}
          </button>
        }
      </div>
    </div>
  </div>
}

fn allow_barres(allows_barres: Bool) { session.set_setup(Setup { ..session.setup, allows_barres }) }

view TuningMenu() {
  <menus.Select class="presets" aria-label="Tuning: {tunings.title_of(session.setup.tuning)}">
    view label() { {tunings.title_of(session.setup.tuning)} }
    for named in NamedTuning.all {
      <menus.Option
        selected={named.pitches == session.setup.tuning}
        aria-label={named.title}
        on.click={
          session.set_setup(Setup { ..session.setup, tuning: named.pitches })
          if value == :pointer { Window.focus("guitar") }
        }
      >
        {named.title} <small class="muted">{tunings.spell(named.pitches)}</small>
      </menus.Option>
    }
  </menus.Select>
}

view Peg(string: StringIndex) {
  live pitch = session.setup.tuning[string]

  // Guitarists call the thickest string the sixth.
  live number = string_count - string

  <Stepper
    less={OpenPitch.of(@pitch - 1)}
    more={OpenPitch.of(@pitch + 1)}
    less_label="Tune string {@number} down"
    more_label="Tune string {@number} up"
    on.change={session.set_setup(session.setup.retuned(string, value))}
  >
    {notes.usual_name(@pitch)}<sub>"{notes.octave(@pitch)}"</sub>
  </Stepper>
}

// `less` and `more` are the values on either side, or none at the end of the range.
view Stepper(
  less: Int?,
  more: Int?,
  less_label: Str,
  more_label: Str,
  on.change: Int,
  children: view(),
) {
  <div class="stepper">
    <button
      class="ghost icon"
      aria-label={less_label}
      disabled={less is none}
      on.click={on.change(less else return)}
    >
      <Icon name={icons.minus}/>
    </button>
    <output>children()</output>
    <button
      class="ghost icon"
      aria-label={more_label}
      disabled={more is none}
      on.click={on.change(more else return)}
    >
      <Icon name={icons.plus}/>
    </button>
  </div>
}
