import ./samples { barred_f, chord, open_c, tip }
import ./shapes { Fingers, Press }

test "a shape has to sound the chord, the whole chord and nothing else" {
  expect allows(open_c(), chord("C"), Setup {})
  expect not allows(open_c(), chord(each("Cm", "C5", "C7", "Am7", "C/E")), Setup {})
  expect not allows(open_c(), chord("C"), Setup { tuning: [40, 45, 50, 55, 59, 62] })
}

test "the reach counts the frets at both ends" {
  expect allows(open_c(), chord("C"), Setup { reach: 3 })
  expect not allows(open_c(), chord("C"), Setup { reach: 2 })
}

test "a barre is one finger, if barres are allowed" {
  expect allows(barred_f(), chord("F"), Setup {})
  expect not allows(barred_f(), chord("F"), Setup { allows_barres: false })
}

test "no finger goes on the capo's fret" {
  expect not allows(barred_f(), chord("F"), Setup { capo: 1 })
}

// `played` has an x for each muted string.
fn held(fingers: Fingers, played: Str) -> Shape {
  var shape = Shape { fingers, is_muted: [false; 6] }
  for string in 0..6 { shape.is_muted[string] = played[string] == 'x' }
  shape
}

fn barre(fret: Int, first: Int, last: Int) -> Press { Press { fret, first, last } }

fn can_hold(name: Str, fingers: Fingers, played: Str) -> Bool {
  allows(held(fingers, played), chord(name), Setup {})
}

test "two strings aren't a strum" {
  expect can_hold("E5", [tip(2, 1), tip(2, 2), none, none], "oooxxx")
  expect not can_hold("E5", [tip(2, 1), none, none, none], "ooxxxx")
}

test "fingers don't cross, along the neck or on one fret" {
  expect not can_hold("C", [tip(3, 1), tip(2, 2), none, tip(1, 4)], "xooooo")
  expect can_hold("Em", [tip(2, 1), tip(2, 2), none, none], "oooooo")
  expect not can_hold("Em", [tip(2, 2), tip(2, 1), none, none], "oooooo")
  expect not can_hold("Em", [tip(2, 1), tip(2, 2), tip(2, 2), none], "oooooo")
}

test "no string is muted while a finger frets it" {
  expect not can_hold("F", barred_f().fingers, each("xooooo", "oxoooo", "ooooxo", "ooooox"))
}

test "every finger that's down holds a note" {
  expect can_hold("Em", [none, tip(2, 1), tip(2, 2), none], "oooooo")
  idle = each(tip(1, 1), barre(1, 1, 2), barre(1, 5, 0))
  expect not can_hold("Em", [idle, tip(2, 1), tip(2, 2), none], "oooooo")
}

test "the middle finger never lies flat, and the little one can't arch over the ring finger" {
  expect can_hold("C9", [tip(2, 2), tip(3, 1), barre(3, 3, 5), none], "xooooo")
  expect not can_hold("A", [none, barre(2, 2, 4), none, none], "xoooox")
  expect not can_hold("C13", [tip(2, 2), tip(3, 1), barre(3, 3, 4), tip(5, 5)], "xooooo")
}

test "a flat finger can't bend clear of the next string" {
  expect can_hold("A", [barre(2, 2, 4), none, none, none], "xoooox")
  expect not can_hold("A", [barre(2, 2, 4), none, none, none], "xooooo")
  expect can_hold("A5", [barre(2, 2, 3), none, none, none], "xoooxo")
}
