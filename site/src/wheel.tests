test "a wheel at one turn a second has gone round once after a second" {
  var wheel = Wheel { inertia: 7, momentum: 7 * turn_a_second }
  for _ in 0..ticks_a_second { wheel.turn() }
  expect turns(wheel.angle) == 1.0
}

test "rubbing hands momentum from the faster wheel to the slower" {
  var inner = Wheel { inertia: 1000, momentum: 50_000 }
  var outer = Wheel { inertia: 4000, momentum: 40_000 }
  rub(edit inner, edit outer, 100)

  // The spins are 50 and 10, and a tenth of that gap comes off the lighter wheel.
  expect (inner.spin(), outer.spin()) == (46, 11)
}

test "wheels that rub for long enough turn together" (inner_spin: i16, outer_spin: i16) {
  var inner = Wheel { inertia: 1000, momentum: 1000 * Int(inner_spin) }
  var outer = Wheel { inertia: 4000, momentum: 4000 * Int(outer_spin) }
  for _ in 0..200 { rub(edit inner, edit outer, 100) }
  expect inner.spin() == outer.spin()
}

test "a brake stops a wheel and doesn't reverse it" {
  var wheel = Wheel { inertia: 1, momentum: -30 }
  wheel.brake(20)
  expect wheel.momentum == -10
  wheel.brake(20)
  expect wheel.momentum == 0
}
