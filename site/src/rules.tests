import ./samples { barred_f, chord, open_c }

test "a shape has to sound the chord, the whole chord and nothing else" {
  expect allows(open_c(), chord("C"), Setup {})
  expect not allows(open_c(), chord(each("Cm", "C5", "C7", "Am7", "C/E")), Setup {})
  expect not allows(open_c(), chord("C"), Setup { tuning: [40, 45, 50, 55, 59, 62] })
}

test "the reach counts the frets at both ends" {
  expect allows(open_c(), chord("C"), Setup { reach: 3 })
  expect not allows(open_c(), chord("C"), Setup { reach: 2 })
}

test "a barre is one finger, if barres are allowed" {
  expect allows(barred_f(), chord("F"), Setup {})
  expect not allows(barred_f(), chord("F"), Setup { allows_barres: false })
}

test "no finger goes on the capo's fret" {
  expect not allows(barred_f(), chord("F"), Setup { capo: 1 })
}
