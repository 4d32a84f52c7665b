// The times on the timer strip, in seconds.

pub const strip_seconds = 12 * 60
const step_seconds = 15

pub type StripTime = Int where 0 <= it <= strip_seconds and it % step_seconds == 0

// The nearest time to a point that's this share of the way along. Past an end counts as that end.
pub fn time_at(share: F64) -> StripTime {
  steps = strip_seconds / step_seconds
  step_seconds * (share * F64(steps)).round().to_int_clamped(0, steps)
}

expect [7.4, 7.6, 290.0, 295.0].map(seconds => time_at(seconds / 720.0)) == [0, 15, 285, 300]
expect [-3.0, 0.0, 0.5, 1.0, 3.0].map(time_at) == [0, 0, 360, 720, 720]

// The next time on the strip after an egg's, which may be between two of them, or past the end.
pub fn time_after(seconds: Int) -> StripTime {
  claim if 0 <= seconds < 720 { seconds < result <= seconds + 15 }

  nth_time(seconds.floor_div(step_seconds) + 1)
}

pub fn time_before(seconds: Int) -> StripTime {
  claim if 0 < seconds <= 720 { seconds - 15 <= result < seconds }

  nth_time(min(seconds, strip_seconds).ceil_div(step_seconds) - 1)
}

fn nth_time(steps: Int) -> StripTime { (steps * step_seconds).clamp(0, strip_seconds) }

expect [0, 360, 367, 720, 800].map(time_after) == [15, 375, 375, 720, 720]
expect [0, 360, 367, 720, 800].map(time_before) == [0, 345, 360, 705, 705]
