// The strings are at 90, 124, 158, 192, 226 and 260.
fn stroke(from: F64, to: F64, milliseconds: F64) -> List<Strike> {
  var pick = Pick { y: from, time: 0.0 }
  pick.move_to(to, milliseconds) + pick.lift()
}

fn strings(strikes: [Strike]) -> List<Int> { strikes.map(strike => Int(strike.string)) }

test "a stroke strikes the strings that it crosses, in order" {
  expect strings(stroke(50.0, 200.0, 20.0)) == [0, 1, 2, 3]
  expect strings(stroke(300.0, 200.0, 20.0)) == [5, 4]
  expect stroke(300.0, 200.0, 20.0).all(strike => strike.attack.direction == :up)
}

test "a faster stroke is harder and tighter" {
  (fast, slow) = (stroke(70.0, 240.0, 20.0), stroke(70.0, 240.0, 100.0))
  expect fast[0].attack.force > slow[0].attack.force
  expect fast[4].delay.is_near(0.016, 0.0001) and slow[4].delay.is_near(0.08, 0.0001)
}

test "a tap plucks one string, or none if it's off them" {
  expect strings(stroke(150.0, 152.0, 80.0)) == [2]
  expect strings(stroke(141.0, 141.0, 0.0)) == [2]
  expect strings(stroke(20.0, 20.0, 80.0)) == []
}

test "however a stroke is cut into moves, each string is struck once" (moves: [(u8, u8)]) {
  var pick = Pick { y: 56.0, time: 0.0 }, strikes = List<Strike>()
  for (distance, milliseconds) in moves {
    strikes.append(pick.move_to(pick.y + F64(distance % 4) * 17.0, pick.time + F64(milliseconds)))
  }

  strikes.append(pick.move_to(pick.y + 300.0, pick.time))
  expect strings(strikes + pick.lift()) == [0, 1, 2, 3, 4, 5]
  expect strikes.all(strike => 0.0 <= strike.attack.force <= 1.0 and 0.0 <= strike.delay <= 0.1)
}

test "a flick after a rest sounds from the bass up" {
  var pick = Pick { y: 73.0, time: 0.0 }
  thick = pick.move_to(175.0, 300.0)
  thin = pick.move_to(277.0, 316.0)
  expect thick[2].delay <= 0.016 + thin[0].delay + 0.000001
}

test "on any path, strings sound in the order that they were crossed, and soon" (
  moves: [(u8, u8)],
) {
  var pick = Pick { y: 56.0, time: 0.0 }, now = 0.0, last_heard = 0.0
  for (height, milliseconds) in moves {
    now += F64(milliseconds)
    for strike in pick.move_to(50.0 + F64(height), now) {
      heard = now + 1000.0 * strike.delay
      expect heard >= last_heard - 0.001 and 0.0 <= strike.delay <= 0.1001
      last_heard = heard
    }
  }
}
