// The shape of an egg and of its layers. Each is two half ellipses, with the pointed end up.
import math { tau }
import ./wheel { turns }

// The distances from the center to the side, to the pointed end and to the blunt end.
pub data Oval { side: F64, tip: F64, base: F64 }

// The yolk is round, and each layer of white is a little more like the shell. `share` is the
// layer's radius as a share of the shell's.
pub fn Oval.new(shell_radius: F64, share: F64 = 1.0) -> Oval {
  side = shell_radius * share
  stretch = ((share - 0.6) / 0.36).clamp(0.0, 1.0)
  Oval { side, tip: side * (1.0 + 0.38 * stretch), base: side * (1.0 + 0.14 * stretch) }
}

// The distance from the center to the edge, at an angle from the pointed end.
pub fn Oval.reach(self, angle: F64) -> F64 {
  end = if angle.cos() > 0.0 { @tip } else { @base }
  1.0 / (angle.sin() / @side).hypot(angle.cos() / end)
}

// A wheel's angle as the canvas wants it, without its whole turns.
pub fn radians(angle: Int) -> F64 { turns(angle).floor_mod(1.0) * tau }

expect Oval(100.0).reach(0.0).is_near(138.0, 0.001)
expect Oval(100.0).reach(tau / 4.0).is_near(100.0, 0.001)
expect Oval(100.0).reach(tau / 2.0).is_near(114.0, 0.001)
expect Oval(100.0, share: 0.5).reach(1.0).is_near(50.0, 0.001)
