// The finger dots. Each finger keeps its element from chord to chord, and so slides between them.
import ./neck { space_x, string_y }
import ./setup { Capo }
import ./shapes { Press, Shape, finger_count }

const radius = 15.0

// A lifted finger waits beside the neck.
const waiting_y = 38.0

pub view Hand(shape: Shape?, capo: Capo) {
  live position = shape?.position() else (capo + 1)

  for finger in 0..finger_count {
    <Finger number={finger + 1} press={shape?.fingers[finger]} waiting_fret={@position + finger}/>
  }
}

view Finger(number: Int, press: Press?, waiting_fret: Int) {
  live x = space_x(press?.fret else waiting_fret)
  live top = press.map(it => string_y(it.first)) else waiting_y
  live bottom = press.map(it => string_y(it.last)) else waiting_y

  <g class="finger finger-{number}" class.lifted={press is none} style.translate="{@x}px {@top}px">
    <rect
      x={-radius}
      y={-radius}
      width={2.0 * radius}
      height={@bottom - @top + 2.0 * radius}
      rx={radius}
    />
    <text>"{number}"</text>
  </g>
}
