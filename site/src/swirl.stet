// Turns a finger's movement round an egg into the spin that it gives the shell.
import math { tau }
import ./point { Point }
import ./wheel { turn_a_second }

// The finger's speed is averaged over this many milliseconds.
const window = 100.0

// A finger that's nearer to the center than this counts as this far out.
const shortest_lever = 45.0

// A finger that's slower than this is only trembling or drifting, and gives no spin.
const slowest_spin = turn_a_second / 10

// `lean` is above 0 for a stroke that goes clockwise round the egg.
data Stroke { time: F64, radians: F64, lean: F64 }

pub type Swirl { strokes: List<Stroke> }

pub fn Swirl.new() -> Swirl { Swirl { strokes: [] } }

// The points are measured from the egg's center. The whole length of a stroke counts, and not just
// the part that goes round, so that a flick straight across the egg spins it too.
pub fn Swirl.add(edit self, from: Point, to: Point, time: F64) {
  @strokes.retain(stroke => time - stroke.time < window)
  radians = from.distance_to(to) / max(from.length(), shortest_lever)
  @strokes.push(Stroke { time, radians, lean: from.x * to.y - from.y * to.x })
}

pub fn Swirl.spin(self, now: F64) -> Int {
  recent = @strokes.filter(stroke => now - stroke.time < window)
  turns_a_second = recent.sum(stroke => stroke.radians) / tau * 1000.0 / window
  size = (turns_a_second * F64(turn_a_second)).to_int_clamped(0)
  if size < slowest_spin { return 0 }
  if recent.sum(stroke => stroke.lean) < 0.0 { -size } else { size }
}
