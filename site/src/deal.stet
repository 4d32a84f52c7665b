// What a breakfast starts with: six eggs that are part cooked, and the dishes to fill.
import random { Rng }
import ./dish { Dish }

pub const egg_count = 6
const longest_seconds = 11 * 60

pub type DishCount = Int where 3 <= it <= egg_count

pub type Deal {
  // How long the egg in each nest has been cooked.
  pub readonly seconds: List<Int>,
  pub readonly dishes: List<Dish>,
  // One way to win: the nest of an egg for each dish.
  plan: List<Size>,
}
  claim @seconds.size == 6 and every time in @seconds { 0 <= time <= 660 }
  claim 3 <= @dishes.size <= 6
  // It can be won without a miss. Each dish has an egg of its own that's right or needs longer.
  claim @plan.size == @dishes.size and every i, nest in @plan {
    nest < 6 and not @dishes[i].is_too_firm(@seconds[nest]) and not @plan[..i].has(nest)
  }
  // It can't be won without the spring. Some dish comes more often than the eggs that it wants.
  claim any dish in @dishes {
    @dishes.count(other => other == dish)
      > @seconds.count(time => not dish.is_too_runny(time) and not dish.is_too_firm(time))
  }

fn ready_count(seconds: [Int], dish: Dish) -> Int {
  seconds.count(time => not dish.is_too_runny(time) and not dish.is_too_firm(time))
}

// It's none if the eggs and dishes don't make a fair breakfast.
pub fn Deal.of(seconds: [Int], dishes: [Dish]) -> Deal? {
  claim if result is some(deal) { deal.seconds == seconds and deal.dishes == dishes }

  if seconds.size != egg_count or DishCount.of(dishes.size) is none { return none }
  if seconds.any(time => time < 0 or time > longest_seconds) { return none }
  if dishes.all(dish => dishes.count(other => other == dish) <= ready_count(seconds, dish)) {
    return none
  }

  var plan = List<Size>()
  for dish in dishes { plan.push(try firmest_for(dish, seconds, taken: plan)) }
  Deal { seconds, dishes, plan }
}

// A runnier egg can do whatever a firmer one can, so taking the firmest never spoils a plan.
fn firmest_for(dish: Dish, seconds: [Int], taken: [Size]) -> Size? {
  var firmest: Size? = none
  for nest, time in seconds {
    if taken.has(nest) or dish.is_too_firm(time) { continue }
    if firmest is some(rival) and seconds[rival] >= time { continue }
    firmest = nest
  }

  firmest
}

pub fn Deal.random(edit rng: Rng, dish_count: DishCount) -> Deal {
  claim result.dishes.size == dish_count

  loop {
    var dishes = List<Dish>(), seconds = List<Int>()
    for _ in 0..dish_count { dishes.push(Dish.all[rng.below(Dish.all.size)]) }

    // Raw eggs are rare by chance, so each dish is given one that isn't past it.
    for i in 0..egg_count {
      seconds.push(rng.below(dishes.get(i)?.too_firm_at else (longest_seconds + 1)))
    }

    // After this, an egg's nest says nothing about it.
    rng.shuffle(edit seconds)
    if Deal.of(seconds, dishes) is some(deal) { return deal }
  }
}
