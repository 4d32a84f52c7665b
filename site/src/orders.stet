// The state of Breakfast.
import random
import ./breakfast { Breakfast, dishes_after }
import ./deal { Deal, DishCount }
import ./dish { Dish }
import ./game

// Where deals come from. A test provides its own, since the page never says what it has dealt.
pub port Dealer { deal(dish_count: DishCount) -> Dealt }

pub data Dealt { seconds: List<Int>, dishes: List<Dish> }

pub data Shuffler {}

pub Shuffler is Dealer {
  pub fn deal(self, dish_count: DishCount) -> Dealt {
    var rng = random.new(Random.below(1 << 48))
    deal = Deal.random(edit rng, dish_count)
    Dealt { seconds: deal.seconds, dishes: deal.dishes }
  }
}

pub var round = deal_after(wins_in_a_row: 0)

fn deal_after(wins_in_a_row: Size) -> Breakfast {
  dealt = Dealer.deal(dishes_after(wins_in_a_row))
  Breakfast(Deal.of(dealt.seconds, dealt.dishes) else panic("the deal isn't fair"), wins_in_a_row)
}

pub fn begin() { game.lay_out_breakfast(@round.deal.seconds) }

// How long the player has had an egg in the spring.
pub fn seconds_added(nest: Size) -> Int {
  game.kitchen.pieces[nest].egg.seconds_cooked() - @round.deal.seconds[nest]
}
