// One thing that turns as a piece: a runny layer, or a shell with all that has set onto it.
// Everything is in whole numbers, so that no spin can appear from a rounding error.
import ./layers { Stickiness }

pub const ticks_a_second = 240

// A spin of one turn a second, clockwise.
pub const turn_a_second = 100_000

// An angle grows by the spin at each tick.
pub const full_turn = turn_a_second * ticks_a_second

pub type Way = clockwise | counterclockwise

// A spin, a momentum or an angle, counted so that it's above 0 if it goes this way.
pub spec fn Way.of(self, amount: Int) -> Int {
  if self == :clockwise { amount } else { -amount }
}

pub type Inertia = Int where it >= 1

// The angle counts whole turns too, so that the page can tell how far something has gone.
pub data Wheel { inertia: Inertia, momentum: Int = 0, angle: Int = 0 }

pub fn Wheel.spin(self) -> Int { @momentum / @inertia }

// How much spin the wheel has to give, whichever way it's turning.
pub fn Wheel.held(self) -> Int { @momentum.abs() }

pub fn Wheel.turn(edit self) { @angle += @spin() }

// Takes away up to `loss` of the wheel's momentum.
pub fn Wheel.brake(edit self, loss: Int) {
  require loss >= 0
  claim @held() == max(0, old @held() - loss)

  // Friction never turns a wheel backward.
  claim if old @momentum >= 0 { @momentum >= 0 } else { @momentum <= 0 }
  claim @inertia == old @inertia and @angle == old @angle

  @momentum -= @momentum.clamp(-loss, loss)
}

// Two neighbors rub for one tick, and the faster hands some of its momentum to the slower.
pub fn rub(edit inner: Wheel, edit outer: Wheel, stickiness: Stickiness) {
  claim inner.momentum + outer.momentum == old inner.momentum + old outer.momentum
  claim inner.held() + outer.held() <= old inner.held() + old outer.held()
  claim if old inner.spin() >= old outer.spin() { outer.momentum >= old outer.momentum }
  claim if old inner.spin() <= old outer.spin() { outer.momentum <= old outer.momentum }
  claim identical(inner, Wheel { ..old inner, momentum: inner.momentum })
  claim identical(outer, Wheel { ..old outer, momentum: outer.momentum })

  drag = min(inner.inertia, outer.inertia) * stickiness / 1000
  handed = (inner.spin() - outer.spin()) * drag
  inner.momentum -= handed
  outer.momentum += handed
}

pub fn turns(angle: Int) -> F64 { F64(angle) / F64(full_turn) }
pub fn turns_a_second(spin: Int) -> F64 { F64(spin) / F64(turn_a_second) }

// The size of an angle, to the nearest degree.
pub fn degrees(angle: Int) -> Int {
  claim 2 * (result * full_turn - 360 * angle.abs()).abs() <= full_turn

  (360 * angle.abs() + full_turn / 2) / full_turn
}
