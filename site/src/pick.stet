// Follows a pointer over the drawing, and says which strings it strikes, and how.
import ./neck { string_gap, string_y }
import ./setup { StringIndex, all_strings }
import ./synth { Attack, Direction }

// `delay` is in seconds. It spreads out the strings that one move of the pointer crossed.
pub data Strike { string: StringIndex, attack: Attack, delay: F64 = 0.0 }

// Where a pointer was last seen and when, and when its latest strike is due, in milliseconds.
pub data Pick { y: F64, time: F64, last_due: F64? = none }

// In strings a second. The ear hears ratios, so the force goes by the speed's logarithm.
const slowest_speed = 6.0
const fastest_speed = 120.0

pub fn Pick.move_to(edit self, y: F64, time: F64) -> List<Strike> {
  // A pointer that rests sends nothing, so a long gap doesn't mean that the move was that slow.
  seconds = (time - @time).clamp(4.0, 100.0) / 1000.0
  speed = (y - @y).abs() / string_gap / seconds
  crossed = all_strings.filter(string => (@y < string_y(string)) != (y < string_y(string)))
  var strikes = sweep(crossed, if y > @y { :down } else { :up }, speed)

  // A fast move mustn't overtake the strikes that a slower one left waiting.
  waiting = ((@last_due else time) - time) / 1000.0
  for edit strike in strikes {
    strike.delay = max(strike.delay, waiting)
    @last_due = time + 1000.0 * strike.delay
  }

  @y = y
  @time = time
  strikes
}

// A press that has crossed no string is a tap, which plucks the one that it's on.
pub fn Pick.lift(self) -> List<Strike> {
  if @last_due is not none { return [] }
  under =
    all_strings.filter(string => -string_gap / 2.0 <= @y - string_y(string) < string_gap / 2.0)
  tap(under)
}

pub fn tap(strings: [StringIndex]) -> List<Strike> { sweep(strings, :down, 25.0) }

// Strikes neighboring strings in turn, at a speed in strings a second.
pub fn sweep(strings: [StringIndex], direction: Direction, speed: F64) -> List<Strike> {
  force = (speed.clamp(slowest_speed, fastest_speed) / slowest_speed).ln()
    / (fastest_speed / slowest_speed).ln()
  List.filled_by(strings.size, at => Strike {
    string: strings[if direction == :down { at } else { strings.size - 1 - at }],
    attack: Attack { force, direction },
    delay: F64(at) / speed,
  })
}
