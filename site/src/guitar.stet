// The guitar, holding the current chord.
import icons { Icon }
import ./hand { Hand }
import ./neck { nut_x, saddle_x, space_x, string_y }
import ./notes
import ./session
import ./setup { StringIndex, all_strings }
import ./strings
import ./woodwork { Woodwork }

pub view Guitar() {
  live capo = session.setup.capo
  live holding = session.shape?.tab(@capo) else "no chord"

  // A phone shows only part of the guitar, and slides it along by this percentage to follow the
  // hand.
  live position = session.shape?.position() else @capo
  live slide = if @position <= 3 { 0.0 } else { -100.0 * neck.fret_x(@position - 2) / neck.width }

  <div class="stage" id="guitar" tabindex="-1">
    <div class="instrument" style.--slide="{@slide}%">
      <Woodwork/>
      <svg
        class="strings"
        viewBox="0 0 {neck.width} {neck.height}"
        role="img"
        aria-label="A guitar, holding {@holding}"
        on.pointerdown={strings.press(event)}
        on.pointermove={strings.drag(event)}
        on.pointerup={strings.lift(event)}
        on.pointercancel={strings.cancel(event)}
      >
        for string in all_strings { <GuitarString string={string}/> }
        if @capo > 0 {
          <rect class="capo" x={space_x(@capo) - 11.0} y="54" width="26" height="242" rx="12"/>
        }
        <Hand shape={session.shape} capo={@capo}/>
      </svg>
    </div>
    if not strings.has_played and session.shape is not none {
      <p class="hint"><Icon name={icons.move_vertical}/>"Drag across the strings to strum"</p>
    }
  </div>
}

view GuitarString(string: StringIndex) {
  live pitch = session.pitches[string]
  live ring = strings.rings[string]
  live energy = @ring?.energy() else 0.0
  live stop_x = neck.fret_x(session.shape?.fret(string, session.setup.capo) else 0)
  live wave = if @ring is some(ring) and @energy > 0.0 { ring.wave(@stop_x) } else { "" }
  live note = if @pitch is some(pitch) { session.step?.chord?.spell(pitch % 12) } else { none }

  <g
    class="string"
    class.wound={string < 4}
    class.silent={@pitch is none}
    transform="translate(0 {string_y(string)})"
  >
    <text class="open-note" x="26">{notes.usual_name(session.setup.tuning[string])}</text>
    <circle class="post" cx="54" r="5"/>
    if @ring is some(ring) and @energy > 0.0 {
      <path class="blur" d={ring.blur(@stop_x)}/>
      <circle class="glow" cx={saddle_x + 38.0} r={15.0 + 7.0 * @energy}/>
    }
    <path
      class="wire"
      d="M 54 0 {@wave} H {saddle_x + 24.0}"
      stroke-width={4.2 - 0.55 * F64(string)}
    />
    if @pitch is none {
      <path class="cross" d="M {nut_x - 35.0} -7 l 14 14 m 0 -14 l -14 14"/>
    }
    <circle class="pin" cx={saddle_x + 38.0} r="15"/>
    <text class="note" x={saddle_x + 38.0}>{@note else "×"}</text>
  </g>
}
