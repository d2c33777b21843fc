// Reads one line of chords, and shares out its bars' time among its steps.
import ./line { names_in }

// Time is counted in whole ticks, so that no bar is rounded. A bar of three beats or of four has a
// whole number of them in each half beat.
pub const bar_ticks = 24_000_000

pub const rest = "N.C."
const slash = "/"

pub type Times = Int where 1 <= it <= 9

// A step's time, in ticks from the start of its line.
pub data Span { start: Int, end: Int } where 0 <= start <= end

// `slashes` has the start of each slash that lengthens the step.
pub data Written { name: Text, span: Span, slashes: List<Int> = [] }

pub fn starts_a_bar(tick: Int) -> Bool { tick % bar_ticks == 0 }

// A phone puts a capital on each word, so X2 is as good as x2.
pub fn read_repeat(word: Str) -> Times? {
  ['x' | 'X', digit] = word.bytes else return none
  if digit is '2'..='9' { Int(digit - '0') } else { none }
}

// The steps follow one another with no gap or overlap, from the line's start to `end`.
pub spec fn runs_until(steps: [Written], end: Int) -> Bool {
  if steps.is_empty() { return end == 0 }
  steps[0].span.start == 0
    and steps[steps.size - 1].span.end == end
    and every at in 1..steps.size { steps[at].span.start == steps[at - 1].span.end }
}

// Where a name begins, if it's at `at` among `count` that share a bar equally.
spec fn share_start(bar: Int, at: Int, count: Int) -> Int {
  require count > 0

  (bar * count + at) * bar_ticks / count
}

spec fn has_its_step(steps: [Written], names: [Text], bar: Int, at: Int) -> Bool {
  require 0 <= at < names.size

  names[at] == slash or any step in steps {
    step.name == names[at] and step.span.start == share_start(bar, at, names.size)
  }
}

// Gives the line's steps, and how many times it's played.
pub fn read_chords(line: Str) -> (List<Written>, Times) {
  claim runs_until(result.0, result.0.last()?.span.end else 0)
  claim if result.0.last() is some(step) { step.span.end % bar_ticks == 0 }

  var bars = line.split('|').list().map(bar => names_in(bar))
  var times: Times = 1
  if bars.sum(names => names.size) > 1
      and bars[bars.size - 1].last() is some(word)
      and read_repeat(word) is some(count) {
    times = count
    _ = bars[bars.size - 1].pop()
  }

  if not line.has('|') { bars = bars[0].map(name => List.filled(1, name)) }
  (share_out(bars.filter(names => not names.is_empty())), times)
}

fn share_out(bars: [List<Text>]) -> List<Written> {
  proved require every names in bars { not names.is_empty() }

  // Each bar lasts exactly a bar, whatever it holds, and each name begins on its own share.
  claim runs_until(result, bars.size * bar_ticks)
  claim every bar, names in bars {
    every at in 0..names.size { has_its_step(result, names, bar, at) }
  }

  var steps = List<Written>()
  for bar, names in bars {
    for at, name in names {
      invariant runs_until(steps, bar * bar_ticks + at * bar_ticks / names.size)

      start = bar * bar_ticks + at * bar_ticks / names.size
      end = bar * bar_ticks + (at + 1) * bar_ticks / names.size
      if name == slash and not steps.is_empty() {
        edit held = steps[steps.size - 1]
        held.span = Span { ..held.span, end }
        held.slashes.push(start)
      } else {
        steps.push(Written { name, span: Span { start, end } })
      }
    }
  }

  steps
}
