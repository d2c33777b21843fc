// The parts of the guitar that never move. They have an <svg> of their own, so that the browser
// needn't paint them again while the strings shiver.
import ./neck { fret_x, middle, nut_x, saddle_x, space_x }
import ./setup { last_fret }

const board_top = 68.0
const board_height = 214.0
const hole_x = 1030.0
const marked_frets = [3, 5, 7, 9, 12]

pub view Woodwork() {
  <svg viewBox="0 0 {neck.width} {neck.height}" aria-hidden="true">
    <Finishes/>
    <Body/>
    <path
      class="head"
      d="M {nut_x} {board_top} C 80 68 70 40 0 36 V 314 C 70 310 80 282 {nut_x} 282 Z"
    />
    <Fretboard/>
  </svg>
}

view Finishes() {
  <defs>
    <radialGradient id="sunburst" gradientUnits="userSpaceOnUse" cx="1170" cy={middle} r="460">
      <stop offset="0.15" stop-color="#c98a3e"/>
      <stop offset="0.55" stop-color="#a55c20"/>
      <stop offset="1" stop-color="#3a190a"/>
    </radialGradient>
    <linearGradient id="rosewood" x2="0" y2="1">
      <stop offset="0" stop-color="#2a1710"/>
      <stop offset="0.45" stop-color="#46281a"/>
      <stop offset="1" stop-color="#24130d"/>
    </linearGradient>
    <linearGradient id="nickel">
      <stop offset="0" stop-color="#6e665a"/>
      <stop offset="0.4" stop-color="#ddd5c4"/>
      <stop offset="1" stop-color="#574f45"/>
    </linearGradient>
    <pattern id="grain" width={neck.width} height="47" patternUnits="userSpaceOnUse">
      for y in [3, 8, 17, 21, 30, 36, 43] {
        <path class="grain" d="M 0 {y} q 350 {y % 5 - 2} 700 0 t 700 0" stroke-width={1 + y % 2}/>
      }
    </pattern>
  </defs>
}

view Body() {
  live outline = "M 900 -20 Q {fret_x(last_fret)} -20 {fret_x(last_fret)} 90 V 260"
    + " Q {fret_x(last_fret)} 370 900 370 H 1420 V -20 Z"

  <path class="binding" d={@outline} fill="url(#sunburst)"/>
  <path d={@outline} fill="url(#grain)"/>
  <g transform="translate({hole_x} {middle})">
    <circle class="rosette" r="146" stroke-width="2"/>
    <circle class="rosette" r="135" stroke-width="12"/>
    <circle class="mosaic" r="135"/>
    <circle class="hole" r="121"/>
  </g>
  <rect class="bridge" x={saddle_x - 22.0} y="40" width="98" height="270" rx="16"/>
  <rect class="bone" x={saddle_x - 3.0} y="72" width="7" height="206" rx="3"/>
}

view Fretboard() {
  live length = fret_x(21) - nut_x

  <rect
    class="binding"
    x={nut_x}
    y={board_top}
    width={@length}
    height={board_height}
    fill="url(#rosewood)"
  />
  <rect x={nut_x} y={board_top} width={@length} height={board_height} fill="url(#grain)"/>
  for fret in 1..=20 {
    <rect x={fret_x(fret) - 2.0} y={board_top} width="4" height={board_height} fill="url(#nickel)"/>
  }
  for fret in marked_frets {
    if fret == 12 {
      <circle class="inlay" cx={space_x(fret)} cy={middle - neck.string_gap} r="7"/>
      <circle class="inlay" cx={space_x(fret)} cy={middle + neck.string_gap} r="7"/>
    } else {
      <circle class="inlay" cx={space_x(fret)} cy={middle} r="7"/>
    }
    <text x={space_x(fret)} y="308">"{fret}"</text>
  }
  <rect
    class="bone"
    x={nut_x - 9.0}
    y={board_top - 2.0}
    width="11"
    height={board_height + 4.0}
    rx="3"
  />
}
