// How the page writes its figures.
import ./dish { Dish }
import ./wheel { full_turn, turns, turns_a_second }

pub fn clock_time(seconds: Int) -> Text { "{seconds / 60}:{(seconds % 60).zero_pad(2)}" }

// Dishes may repeat, so they're numbered.
pub fn dish_name(position: Size, dish: Dish) -> Text {
  "dish {position + 1}, {dish.label.lower_ascii()}"
}

// Turns a second. A spin that's counterclockwise has a minus sign, unless it rounds to nothing.
pub fn speed(spin: Int) -> Text {
  size = turns_a_second(spin).abs().to_fixed(2)
  if spin < 0 and size != "0.00" { "−{size}" } else { size }
}

// How far an egg has turned by itself since it was stopped.
pub fn creep(angle: Int) -> Text {
  distance = turns(angle).abs()
  degrees = (distance * 360.0).round()
  if angle == 0 { return "stayed still" }
  if degrees == 0.0 { return "crept under 1°" }
  if degrees < 360.0 {
    "crept {degrees.to_fixed(0)}°"
  } else {
    "crept {distance.to_fixed(1)} turns"
  }
}

expect [0, 5].map(creep) == ["stayed still", "crept under 1°"]
expect [-full_turn / 4, full_turn * 5 / 2].map(creep) == ["crept 90°", "crept 2.5 turns"]
expect [0, 65, 600].map(clock_time) == ["0:00", "1:05", "10:00"]
expect [0, 250_000, -31_000, -3].map(speed) == ["0.00", "2.50", "−0.31", "0.00"]
