// The page's state, and what the player can do to it.
import ./cast
import ./egg { Egg }
import ./hands { Hands }
import ./history { History }
import ./kitchen { Kitchen }
import ./layout { Pose }
import ./piece { Grip, Place }
import ./point { Point }

pub var kitchen = Kitchen(Egg.raw(), Egg.cooked_for(6 * 60), Egg.cooked_for(11 * 60), spares: 3)
pub var histories = @kitchen.pieces.map(_ => History())
var eaten_counts = List.filled(6, 0)
pub var hands = Hands()

// A game's eggs wait, paused, while the other game is being played.
data Bench { kitchen: Kitchen, histories: List<History>, chosen: Size }
var own_bench: Bench? = none
var mystery_bench: Bench? = none
pub live is_mystery = @own_bench is not none

// The nest of the egg that the panel shows.
pub var chosen: Size = 1
pub live chosen_piece = @kitchen.pieces[@chosen]

// Where each egg is drawn. It glides to where it belongs.
pub var poses = goal_poses()

pub var sees_inside = false

// Until the player has twirled an egg, an arrow shows how.
pub var has_twirled = false

pub fn advance(now: F64, ticks: Size) {
  // The fingers take hold for just the ticks that the eggs are then given.
  claim before Kitchen.advance(_, given) { given == ticks and Hands.hold(ticks: ticks) returned _ }
  claim Kitchen.advance.calls.size == 1

  @hands.hold(edit @kitchen, now, ticks)
  if @kitchen.pieces.any(piece => piece.is_twirled()) { @has_twirled = true }
  for nest, piece in @kitchen.pieces { @histories[nest].record(piece, ticks) }
  @kitchen.advance(ticks)
}

// A button that's let go in another window is never reported.
task let_go_on_blur {
  loop {
    await Window.wait_for(["blur"])
    @hands.cancel_all(edit @kitchen)
  }
}

fn goal_poses() -> List<Pose> {
  List.filled_by(@kitchen.pieces.size, nest => {
    layout.pose(@kitchen.pieces[nest].place, nest, pointer: @hands.finger_on(nest) else Point {})
  })
}

pub fn glide(elapsed: F64) {
  share = 1.0 - (-18.0 * elapsed).exp()
  for nest, goal in goal_poses() { @poses[nest] += (goal - @poses[nest]) * share }
}

pub fn grip_chosen(grip: Grip) { @kitchen.take_hold(@chosen, grip) }

pub fn test_chosen() { @kitchen.start_test(@chosen) }

pub fn move(nest: Size, place: Place) {
  @chosen = nest
  @kitchen.move(nest, place)
}

pub fn move_to_board(nest: Size) { move(nest, :board(@kitchen.spare_spot())) }

pub fn grip_all(grip: Grip) {
  for nest in 0..@kitchen.pieces.size { @kitchen.take_hold(nest, grip) }
}

pub fn choose(nest: Size) { @chosen = nest }

pub fn dip_or_lift(nest: Size) {
  if @kitchen.pieces[nest].place == :spring { move_to_board(nest) } else { move(nest, :spring) }
}

pub fn press(id: Int, at: Point, pixel: F64) {
  if @hands.press(edit @kitchen, id, at, pixel) is some(nest) { @chosen = nest }
}

pub fn slide(id: Int, to: Point, now: F64) { @hands.slide(edit @kitchen, id, to, now) }

pub fn lift(id: Int, now: F64) { @hands.lift(edit @kitchen, id, now) }

pub fn cancel(id: Int) { @hands.cancel(edit @kitchen, id) }

pub fn toggle_inside() { @sees_inside = not @sees_inside }

pub fn name(nest: Size) -> Text {
  if @is_mystery { "Egg {cast.letter(nest)}" } else { cast.name(nest, @eaten_counts[nest]) }
}

pub fn eat(nest: Size) {
  @hands.eat(edit @kitchen, nest)
  @eaten_counts[nest] += 1
  @histories[nest] = History()
  @poses[nest] = Pose { ..layout.pose(:basket, nest), radius: 1.0 }
}

// A round that was left part way comes back as it was. Otherwise `eggs` are laid out afresh.
pub fn lay_out_mystery(eggs: [Egg]) {
  // A round that's in play isn't put aside too, where it could come back in place of a later one.
  claim @own_bench is not none and @mystery_bench is none
  claim if old @mystery_bench is none {
    @kitchen.pieces.size == 3
      and every i, piece in @kitchen.pieces { piece.egg == eggs[i] and piece.is_on_board() }
      and every history in @histories { identical(history, History()) }
  }

  // Your own eggs wait as they are, through any number of rounds.
  claim if old @own_bench is some(own) {
    @own_bench is some(kept) and identical(kept, own)
  } else {
    @own_bench is some(kept) and kept.keeps(old @kitchen, old @histories, old @chosen)
  }

  // A round comes back as it was put aside, and its eggs can't be carried.
  claim if old @mystery_bench is some(left) { left.holds(@kitchen, @histories, @chosen) }
  claim identical(@hands, Hands(can_carry: false))

  if @own_bench is none { @own_bench = put_aside() }
  fresh = Kitchen(eggs[0], eggs[1], eggs[2], spares: 0)
  bench = Bench { kitchen: fresh, histories: eggs.map(_ => History()), chosen: 0 }
  lay_out(@mystery_bench.take() else bench, Hands(can_carry: false))
}

pub fn return_to_cooking() {
  // Your own eggs come back as they were put aside, and can be carried again. The round waits.
  claim @own_bench is none
  claim if old @own_bench is some(left) {
    left.holds(@kitchen, @histories, @chosen)
      and identical(@hands, Hands(can_carry: true))
      and @mystery_bench is some(kept)
      and kept.keeps(old @kitchen, old @histories, old @chosen)
  }

  bench = @own_bench.take() else return
  @mystery_bench = put_aside()
  lay_out(bench, Hands())
}

fn put_aside() -> Bench {
  @hands.cancel_all(edit @kitchen)
  Bench { kitchen: @kitchen, histories: @histories, chosen: @chosen }
}

fn lay_out(take bench: Bench, take next_hands: Hands) {
  @kitchen = bench.kitchen
  @histories = bench.histories
  @chosen = bench.chosen
  @hands = next_hands
  @poses = goal_poses().map(pose => Pose { ..pose, radius: pose.radius / 2.0 })
}

// The rest of this file defines the words that the claims use. The page runs none of it.

spec fn Bench.holds(self, eggs: Kitchen, charts: List<History>, nest: Size) -> Bool {
  identical(@kitchen, eggs) and identical(@histories, charts) and @chosen == nest
}

// The bench has the game as it was, except that an egg that was in the air has been put down.
spec fn Bench.keeps(self, eggs: Kitchen, charts: List<History>, nest: Size) -> Bool {
  @holds(@kitchen, charts, nest)
    and @kitchen.has_same_eggs(eggs)
    and (identical(@kitchen, eggs) or any piece in eggs.pieces { piece.place == :carried })
}
