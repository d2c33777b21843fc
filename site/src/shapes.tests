import ./samples { barred_f, open_c }

expect open_c().tab(0) == "x 3 2 0 1 0"
expect open_c().pitches(Setup {}) == [48, 52, 55, 60, 64]

test "a barre sounds only on the strings that have no finger above it" {
  expect barred_f().tab(0) == "1 3 3 2 1 1"
  expect barred_f().pitches(Setup {}) == [41, 48, 53, 57, 60, 65]
  expect barred_f().position() == 1
}

test "a capo raises the open strings" {
  open = Shape { fingers: [none; 4], is_muted: [false; 6] }
  expect open.pitches(Setup { capo: 2 }) == [42, 47, 52, 57, 61, 66]
  expect open.position() is none
}
