// The values that several files' tests try, and the ranges that they draw others from.
import ./dish { Dish }
import ./wheel { ticks_a_second }

// In seconds: a raw egg, two underdone ones, and a soft, a jammy and a hard one.
pub const sample_times: List<Int> = [0, 120, 270, 360, 510, 660]

// With those eggs, these make a fair breakfast.
pub const sample_dishes: List<Dish> = [:toast, :toast, :ramen]

// Windows, in CSS pixels.
pub const desk = (1280, 800)
pub const upright_phone = (390, 800)
pub const sideways_phone = (844, 390)
pub const desk_and_phones = [desk, upright_phone, sideways_phone]

// How long an egg has been cooked, from raw to well past hard.
pub type Seconds = Int where 0 <= it <= 660

// The same, for an egg that still has some liquid.
pub type RunnyMinutes = Int where 0 <= it <= 9

// A hand's speed, in turns a second.
pub type Speed = Int where -6 <= it <= 6

// A longer frame than these counts as a pause.
pub type FrameTicks = Int where 1 <= it <= ticks_a_second / 2

pub type Nest = Int where 0 <= it <= 5
