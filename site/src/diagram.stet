// A chord box, as in a songbook. The thickest string is on the left, and frets count from the capo.
import ./setup { Capo, all_strings }
import ./shapes { Shape }

const top = 13.0
const bottom = 69.0
const dot = 5.0

fn string_x(string: Int) -> F64 { 18.0 + 11.0 * F64(string) }

pub view Diagram(shape: Shape, capo: Capo) {
  live highest = shape.presses().map(press => press.fret).max() else capo

  // The box begins at the nut if the shape is near enough.
  live first_fret = if @highest - capo <= 4 { capo + 1 } else { shape.position() else 1 }
  live rows = max(@highest - @first_fret + 1, 4)
  live row_height = (bottom - top) / F64(@rows)

  <svg viewBox="0 0 91 72" aria-hidden="true">
    for row in 0..=@rows {
      <path class="line" d="M {string_x(0)} {top + F64(row) * @row_height} H {string_x(5)}"/>
    }
    if @first_fret == capo + 1 {
      <path class="nut" d="M {string_x(0)} {top} H {string_x(5)}"/>
    } else {
      <text class="first-fret" x="11" y={top + @row_height / 2.0}>"{@first_fret - capo}"</text>
    }
    for string in all_strings {
      x = string_x(string)
      <path class="line" d="M {x} {top} V {bottom}"/>
      if shape.is_muted[string] {
        <path class="mark" d="M {x - 3.0} 2 l 6 6 m 0 -6 l -6 6"/>
      } else if shape.fret(string, capo) == capo {
        <circle class="mark" cx={x} cy="5" r="3"/>
      }
    }
    for finger, held in shape.fingers key finger {
      press = held else continue
      <rect
        class="finger-{finger + 1}"
        x={string_x(press.first) - dot}
        y={top + (F64(press.fret - @first_fret) + 0.5) * @row_height - dot}
        width={string_x(press.last) - string_x(press.first) + 2.0 * dot}
        height={2.0 * dot}
        rx={dot}
      />
    }
  </svg>
}
