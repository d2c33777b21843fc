import ./samples { barred_f, open_c }

fn slid(shape: Shape, frets: Int) -> Shape {
  var moved = shape
  for edit finger in moved.fingers {
    if edit finger is some(press) { press.fret += frets }
  }

  moved
}

test "staying put is free, and a longer way costs more" {
  expect movement(open_c(), open_c()) == 0
  expect 0 < movement(barred_f(), slid(barred_f(), 2)) < movement(barred_f(), slid(barred_f(), 7))
  expect movement(open_c(), barred_f()) > 0
}

expect shift(slid(barred_f(), 4), open_c()) == -4
