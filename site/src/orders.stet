// The state of Breakfast.
import random
import storage
import ./breakfast { Breakfast, dishes_after }
import ./deal { Deal, DishCount }
import ./dish { Dish }
import ./game

// Where deals come from. A test provides its own, since the page never says what it has dealt.
pub port Dealer {
  deal(dish_count: DishCount) -> Dealt
}

pub data Dealt { seconds: List<Int>, dishes: List<Dish> }

pub data Shuffler {}

pub Shuffler is Dealer {
  pub fn deal(self, dish_count: DishCount) -> Dealt {
    var rng = random.new(Random.below(1 << 48))
    deal = Deal.random(edit rng, dish_count)
    Dealt { seconds: deal.seconds, dishes: deal.dishes }
  }
}

pub var round = deal_after(wins_in_a_row: 0)
pub live best_streak = storage.slot("best-breakfast-streak", 0)

// The dish that each pointer is over.
var aims = Map<Int, Size>()

// The eggs in the kitchen are this round's. Those that have left it are the ones that were judged,
// with the layers that they still have.
tested claim if game.mode == :breakfast {
  game.kitchen.pieces.size == @round.deal.seconds.size
    and every nest, piece in game.kitchen.pieces {
      if @round.serving_of(nest) is some(serving) {
        piece.place == :served and piece.egg.ticks_cooked == serving.egg.ticks_cooked
      } else {
        piece.place != :served and seconds_added(nest) >= 0
      }
    }
}

fn deal_after(wins_in_a_row: Size) -> Breakfast {
  dealt = Dealer.deal(dishes_after(wins_in_a_row))
  Breakfast(Deal.of(dealt.seconds, dealt.dishes) else panic("the deal isn't fair"), wins_in_a_row)
}

pub fn begin() { game.lay_out_breakfast(@round.deal.seconds) }

pub fn next_round() {
  @round = deal_after(@round.wins_in_a_row())
  begin()
}

pub fn serve(nest: Size, dish: Size) {
  if not hand_over(nest, dish) or @round.outcome() != :won { return }
  streak = @round.wins_in_a_row()
  @best_streak.change(best => best = max(best, streak))
}

// Returns false if the egg or the dish is out of play.
fn hand_over(nest: Size, dish: Size) -> Bool {
  // What's judged is the egg in that nest, as it is at this moment, and it leaves the kitchen.
  claim before Breakfast.serve(_, served, to, egg) {
    served == nest and to == dish and egg == old game.kitchen.pieces[nest].egg
  }

  claim if result { game.kitchen.pieces[nest].place == :served }

  if not @round.serve(nest, dish, game.kitchen.pieces[nest].egg) { return false }
  game.move(nest, :served)
  true
}

pub fn aim(id: Int, dish: Size?) {
  if dish is some(under) { @aims[id] = under } else { _ = @aims.swap_remove(id) }
}

// Whether an egg is being held over the dish, and would be served if it were let go.
pub fn is_aimed_at(dish: Size) -> Bool {
  @aims.any((id, under) => {
    under == dish and game.carried_by(id) is some(nest) and @round.can_serve(nest, dish)
  })
}

// Call this before the finger lifts, which puts back an egg that wasn't served.
pub fn drop_on(id: Int, dish: Size?) {
  aim(id, none)
  if dish is some(under) and game.carried_by(id) is some(nest) { serve(nest, under) }
}

// How long the player has had an egg in the spring.
pub fn seconds_added(nest: Size) -> Int {
  game.kitchen.pieces[nest].egg.seconds_cooked() - @round.deal.seconds[nest]
}
