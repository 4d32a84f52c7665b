// The rules of Breakfast: serving eggs to dishes, and winning or losing.
import ./deal { Deal, DishCount, egg_count }
import ./dish { Verdict }
import ./doneness { doneness }
import ./egg { Egg }

// `dish` is a position in the deal's dishes, and `egg` is as it was when it was served.
pub data Serving { nest: Size, dish: Size, egg: Egg, verdict: Verdict }

pub type Outcome = playing | won | lost

pub type Breakfast {
  pub readonly deal: Deal,
  // The oldest comes first.
  pub readonly servings: List<Serving> = [],
  // How many breakfasts in a row were won before this one.
  wins_before: Size,
}
  // An egg is served once at most, and a dish that's been filled gets no other.
  claim every later, serving in @servings {
    every earlier in @servings[..later] {
      earlier.nest != serving.nest and (earlier.dish != serving.dish or earlier.verdict != :right)
    }
  }
  // Each is judged by the egg that was served, and by the dish that it was served to.
  claim every serving in @servings {
    serving.nest < egg_count
      and serving.dish < @deal.dishes.size
      and serving.verdict == @deal.dishes[serving.dish].judge(serving.egg)
  }

pub fn Breakfast.new(take deal: Deal, wins_before: Size) -> Breakfast {
  Breakfast { deal, wins_before }
}

pub fn dishes_after(wins_in_a_row: Size) -> DishCount { min(3 + wins_in_a_row, egg_count) }

pub fn Breakfast.serving_of(self, nest: Size) -> Serving? {
  @servings.first_where(serving => serving.nest == nest)
}

pub fn Breakfast.latest_at(self, dish: Size) -> Serving? {
  @servings.last_where(serving => serving.dish == dish)
}

pub fn Breakfast.is_open(self, dish: Size) -> Bool {
  dish < @deal.dishes.size
    and not @servings.any(serving => serving.dish == dish and serving.verdict == :right)
}

pub fn Breakfast.open_count(self) -> Int {
  claim result == range_list(0, @deal.dishes.size).count(dish => @is_open(dish))

  List.filled_by(@deal.dishes.size, dish => dish).count(dish => @is_open(dish))
}

pub fn Breakfast.eggs_left(self) -> Int { egg_count - @servings.size }

pub fn Breakfast.outcome(self) -> Outcome {
  claim (result == :won) == every dish in 0..@deal.dishes.size { not @is_open(dish) }
  claim (result == :lost) == (0 < @open_count() and 6 - @servings.size < @open_count())

  if @open_count() == 0 { return :won }
  if @eggs_left() < @open_count() { :lost } else { :playing }
}

pub fn Breakfast.wins_in_a_row(self) -> Size {
  match @outcome() {
    :playing => @wins_before
    :won => @wins_before + 1
    :lost => 0
  }
}

// While an egg is in play, only its spin may give it away.
pub fn Breakfast.is_in_play(self, nest: Size) -> Bool {
  claim result
    == (@outcome() == :playing and nest < 6 and every serving in @servings { serving.nest != nest })

  @outcome() == :playing and nest < egg_count and @serving_of(nest) is none
}

pub fn Breakfast.can_serve(self, nest: Size, dish: Size) -> Bool {
  @is_in_play(nest) and @is_open(dish)
}

// Returns false if the egg or the dish is out of play.
pub fn Breakfast.serve(edit self, nest: Size, dish: Size, egg: Egg) -> Bool {
  claim result == old (@is_in_play(nest) and @is_open(dish))
  claim if not result { identical(self, old self) }
  claim identical(self, Breakfast { ..old self, servings: @servings })
  claim if result {
    @servings
      == old @servings + [Serving { nest, dish, egg, verdict: @deal.dishes[dish].judge(egg) }]
  }

  // The right doneness fills the dish, and any other leaves it open. No other dish is touched.
  claim if result {
    @is_open(dish) == (doneness(egg) != @deal.dishes[dish].wants)
  }

  claim every other: Size { other == dish or @is_open(other) == old @is_open(other) }

  if not @can_serve(nest, dish) { return false }
  @servings.push(Serving { nest, dish, egg, verdict: @deal.dishes[dish].judge(egg) })
  true
}

expect [0, 1, 2, 3, 4, 50].map(wins => dishes_after(wins)) == [3, 4, 5, 6, 6, 6]
