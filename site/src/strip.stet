// The times on the timer strip, in seconds.

pub const strip_seconds = 12 * 60
const step_seconds = 15

pub type StripTime = Int where 0 <= it <= strip_seconds and it % step_seconds == 0

// The nearest time to a point that's this share of the way along. Past an end counts as that end.
pub fn time_at(share: F64) -> StripTime {
  steps = strip_seconds / step_seconds
  step_seconds * (share * F64(steps)).round().to_int_clamped(0, steps)
}

expect [7.4, 7.6, 290.0, 295.0].map(seconds => time_at(seconds / 720.0)) == [0, 15, 285, 300]
expect [-3.0, 0.0, 0.5, 1.0, 3.0].map(time_at) == [0, 0, 360, 720, 720]
