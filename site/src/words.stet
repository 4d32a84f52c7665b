// How the page writes its figures.
import ./wheel { turns_a_second }

pub fn clock_time(seconds: Int) -> Text { "{seconds / 60}:{(seconds % 60).zero_pad(2)}" }

// Turns a second. A spin that's counterclockwise has a minus sign, unless it rounds to nothing.
pub fn speed(spin: Int) -> Text {
  size = turns_a_second(spin).abs().to_fixed(2)
  if spin < 0 and size != "0.00" { "−{size}" } else { size }
}

expect [0, 65, 600].map(clock_time) == ["0:00", "1:05", "10:00"]
expect [0, 250_000, -31_000, -3].map(speed) == ["0.00", "2.50", "−0.31", "0.00"]
