import ./samples { sample_dishes, sample_times }

// What makes a deal fair, by brute force, with the times written out. Raw is 0, and hard is 4.
fn stage(seconds: Int) -> Int { [45, 300, 420, 600].count(start => seconds >= start) }

table wanted_stage(dish: Dish) -> Int {
  :rice      => 0
  :toast     => 2
  :ramen     => 3
  :lunch_box => 4
}

fn can_fill(dishes: [Dish], eggs: [Int], may_cook: Bool) -> Bool {
  wanted = wanted_stage(dishes.first() else return true)
  for i, time in eggs {
    fits = stage(time) == wanted or (may_cook and stage(time) < wanted)
    if fits and can_fill(dishes[1..], eggs[..i] + eggs[i + 1..], may_cook) { return true }
  }

  false
}

fn is_fair(seconds: [Int], dishes: [Dish]) -> Bool {
  can_fill(dishes, seconds, may_cook: true) and not can_fill(dishes, seconds, may_cook: false)
}

fn thousand_deals(dish_count: DishCount) -> List<Deal> {
  var rng = random.new(dish_count), deals = List<Deal>()
  for _ in 0..1000 { deals.push(Deal.random(edit rng, dish_count)) }
  deals
}

test "each of a thousand deals of each size can be won, and none without the spring" {
  dish_count = each(3..=6)
  for deal in thousand_deals(dish_count) {
    expect deal.dishes.size == dish_count and deal.seconds.size == 6
    expect deal.seconds.all(time => 0 <= time <= 660) and is_fair(deal.seconds, deal.dishes)
  }
}

test "deals vary, and no nest is runnier than another" {
  deals = thousand_deals(each(3..=6))
  expect Set.of(deals.map(deal => deal.seconds)).size == 1000
  for dish in Dish.all { expect deals.count(deal => deal.dishes[0] == dish) > 150 }

  // A nest's mean has a standard error of about 6 seconds.
  means = List.filled_by(6, nest => deals.sum(deal => deal.seconds[nest]) / 1000)
  expect means.all(mean => (mean - means.sum() / 6).abs() < 20)

  // Nor is a nest's egg meant for the dish of the same number.
  with_rice = deals.filter(deal => deal.dishes[0] == :rice)
  expect with_rice.count(deal => deal.seconds[0] < 45) < with_rice.size / 2
}

test "a deal that can't be won or needs no spring is refused, and a fair one isn't" {
  eggs = [0, 450, 480, 600, 630, 660]
  expect Deal.of(eggs, [:rice, :toast, :ramen]) is none
  expect Deal.of(eggs, [:rice, :ramen, :lunch_box]) is none
  expect Deal.of(sample_times, sample_dishes) is not none
}

// Times on either side of each change in doneness.
const edges = [0, 44, 45, 299, 300, 419, 420, 599, 600, 660]
type Edge = Int where 0 <= it <= 9
type Dishes = List<Dish> where 3 <= it.size <= 6

test "eggs and dishes make a deal just when they're fair" (picks: [Edge; 6], dishes: Dishes) {
  seconds = picks.map(pick => edges[pick])
  expect (Deal.of(seconds, dishes) is not none) == is_fair(seconds, dishes)
}
