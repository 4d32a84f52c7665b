// Circles an egg for a second, with a stroke every 10 ms.
fn circled(turns_a_second: F64) -> Swirl {
  var swirl = Swirl()
  step = tau * turns_a_second / 100.0
  for i in 1..=100 {
    swirl.add(
      Point.toward(step * F64(i - 1), 80.0),
      Point.toward(step * F64(i), 80.0),
      10.0 * F64(i),
    )
  }

  swirl
}

test "an egg keeps pace with a finger that circles it, either way" {
  speed = each(2.0, -2.0, 0.25)
  expect wheel.turns_a_second(circled(speed).spin(1000.0)).is_near(speed, 0.01)
}

test "a finger that has come to rest gives no spin" { expect circled(2.0).spin(1100.0) == 0 }

test "a flick straight out from the center spins the egg" {
  var swirl = Swirl()
  swirl.add(Point {}, Point { x: 90.0 }, 0.0)

  // That's two radians in a tenth of a second.
  expect wheel.turns_a_second(swirl.spin(0.0)).is_near(3.18, 0.01)
}
