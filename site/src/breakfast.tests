import random
import ./kitchen { Kitchen }
import ./samples { sample_dishes, sample_times }

fn sample_breakfast(wins_before: Size) -> Breakfast {
  Breakfast(Deal.of(sample_times, sample_dishes) else panic("it's unfair"), wins_before)
}

fn Breakfast.serve_as_dealt(edit self, nest: Size, dish: Size) -> Bool {
  @serve(nest, dish, Egg.cooked_for(@deal.seconds[nest]))
}

test "three misses leave three eggs for three dishes, and a fourth loses" {
  var breakfast = sample_breakfast(wins_before: 2)
  for (nest, dish) in [(1, 0), (5, 2), (0, 0)] { expect breakfast.serve_as_dealt(nest, dish) }
  expect breakfast.outcome() == :playing and breakfast.wins_in_a_row() == 2

  expect breakfast.serve_as_dealt(4, 1)
  expect breakfast.servings.map(serving => serving.verdict)
    == [Verdict.too_runny, :too_firm, :too_runny, :too_firm]
  expect breakfast.outcome() == :lost and breakfast.wins_in_a_row() == 0
  expect not breakfast.serve_as_dealt(3, 0)
}

test "an egg is served once, and a filled dish takes no more" {
  var breakfast = sample_breakfast(wins_before: 0)
  expect breakfast.serve_as_dealt(3, 0)
  expect not breakfast.serve_as_dealt(3, 1) and not breakfast.serve_as_dealt(2, 0)
  expect not breakfast.serve_as_dealt(2, 3)
  expect breakfast.eggs_left() == 5 and breakfast.open_count() == 2
}

test "filling the last dish with the last egg is a win" {
  var breakfast = sample_breakfast(wins_before: 2)
  for nest, (dish, seconds) in [(0, 0), (0, 120), (2, 660), (0, 360), (2, 510), (1, 300)] {
    expect breakfast.serve(nest, dish, Egg.cooked_for(seconds))
  }

  expect breakfast.eggs_left() == 0
  expect breakfast.outcome() == :won and breakfast.wins_in_a_row() == 3
}

test "a cook who knows the eggs wins any deal without a miss" (seed: u32, dish_count: DishCount) {
  var rng = random.new(seed)
  deal = Deal.random(edit rng, dish_count)
  var breakfast = Breakfast(deal, 0), kitchen = Kitchen.in_basket(deal.seconds)

  // The runniest egg goes to the dish that wants the runniest, and so on.
  nests = List.filled_by(6, i => i).sorted_by(nest => deal.seconds[nest])
  dishes = List.filled_by(dish_count, i => i).sorted_by(dish => Int(deal.dishes[dish].wants))
  for i, dish in dishes {
    nest = nests[i]
    kitchen.move(nest, :spring)
    while deal.dishes[dish].judge(kitchen.pieces[nest].egg) == :too_runny { kitchen.advance(120) }
    expect breakfast.serve(nest, dish, kitchen.pieces[nest].egg)
    kitchen.move(nest, :served)
  }

  expect breakfast.outcome() == :won and breakfast.servings.size == dish_count
}
