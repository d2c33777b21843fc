// Each step, with its start and end in twelfths of a bar.
fn timed(line: Str) -> Text {
  (steps, times) = read_chords(line)
  twelfth = bar_ticks / 12
  listed = steps.map(step => "{step.name} {step.span.start / twelfth}-{step.span.end / twelfth}")
  "{listed.join(", ")} ({times})"
}

test "a bar's names share its time, and without bar lines each name takes a bar" {
  expect timed("Am F") == "Am 0-12, F 12-24 (1)"
  expect timed(each("| C G Am | F |", "C G Am|F", "|| C-G-Am- | | , | F ||"))
    == "C 0-4, G 4-8, Am 8-12, F 12-24 (1)"
  expect timed("Am F |") == "Am 0-6, F 6-12 (1)"
  expect timed(each("", "| |", "--")) == " (1)"
}

test "a slash lengthens the step before it, unless it's first in its line" {
  expect timed("| C G | F / / G |") == "C 0-6, G 6-12, F 12-21, G 21-24 (1)"
  expect timed("| C | / G |") == "C 0-18, G 18-24 (1)"
  expect timed("N.C. / C/G") == "N.C. 0-24, C/G 24-36 (1)"
  expect timed("/ / C") == "/ 0-24, C 24-36 (1)"
  expect timed("| | / C |") == "/ 0-6, C 6-12 (1)"
}

test "x2 to x9 repeat the line that they end, and take none of its time" {
  times = each(2..=9)
  expect timed("Am F {each("x", "X")}{times}") == "Am 0-12, F 12-24 ({times})"
  expect timed("| Am F {each("| ", "|", "")}x{times}") == "Am 0-6, F 6-12 ({times})"
}

test "any other x is a name" {
  word = each("x0", "x1", "x10", "x", "2x")
  expect timed("C {word}") == "C 0-12, {word} 12-24 (1)"
  expect timed("x2") == "x2 0-12 (1)"
  expect timed("| C x2 |") == "C 0-6, x2 6-12 (1)"
  expect timed("C x2 x3") == "C 0-12, x2 12-24 (3)"
}

test "a bar ends on its bar line, however many names it holds" {
  count = each(1..=50)
  (steps, _) = read_chords("{"C ".repeat(count)}| G")
  expect steps.size == count + 1
  expect steps[count - 1].span.end == bar_ticks == steps[count].span.start
}
