import ./line { names_in }

fn tabs(line: Str, setup: Setup = Setup {}, pins: Pins = Map()) -> Text {
  steps = arrange(names_in(line), setup, pins, Catalog())
  steps.map(step => step.shape?.tab(setup.capo).replace(" ", "") else "silent").join(" ")
}

fn pin(name: Str, tab: Str) -> Pins { Map.of([name], key => ("{key}", "{tab}")) }

test "familiar songs get their familiar shapes" {
  expect tabs("C Am Dm G7") == "x32010 x02210 xx0231 320001"
  expect tabs("G D Em C") == "320003 xx0232 022000 x32010"
  expect tabs("E A B7") == "022100 x02220 x21202"
  expect tabs("D A Bm F#m G") == "xx0232 x02220 x24432 244222 320003"
  expect tabs("") == ""
}

test "a chord's shape depends on its neighbors" {
  expect tabs("Am Dm") == "x02210 xx0231"
  expect tabs("Am Dm Am", pins: pin("Am", "5 7 7 5 5 5")) == "577555 x57765 577555"
}

test "silent steps keep their places" {
  expect tabs("H C C13b9#9#11 G H") == "silent x32010 silent 320003 silent"
}

test "a pin can't bring in a wrong shape" {
  expect tabs("C", pins: pin("C", each("x 0 2 2 1 0", "nonsense"))) == "x32010"
}

test "the hand passes over a silent step, and stays near the pin on its other side" {
  high = pin("Am", "5 7 7 5 5 5")
  expect tabs("Dm H Am C13b9#9#11 Dm", pins: high) == "x57765 silent 577555 silent x57765"
}
