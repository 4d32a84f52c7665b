// The page's state, and what the player can do to it.
import ./cast
import ./egg { Egg }
import ./hands { Hands }
import ./history { History }
import ./kitchen { Kitchen }
import ./layout { Pose }
import ./mode { Feature, Mode }
import ./piece { Grip, Place }
import ./point { Point }

pub var mode = Mode.cook

pub var kitchen = first_kitchen()
pub var histories = @kitchen.pieces.map(_ => History())
var eaten_counts = List.filled(6, 0)
pub var hands = Hands()

// A game's eggs wait, paused, while another game is being played.
data Bench { kitchen: Kitchen, histories: List<History>, chosen: Size }
var benches = Map<Mode, Bench>()

// The nest of the egg that the panel shows.
pub var chosen: Size = 1
pub live chosen_piece = @kitchen.pieces[@chosen]

// Where each egg is drawn. It glides to where it belongs.
pub var poses = goal_poses()

pub var sees_inside = false

// Until the player has twirled an egg, an arrow shows how.
pub var has_twirled = false

pub fn has(feature: Feature) -> Bool { @mode.has(feature) }

fn first_kitchen() -> Kitchen {
  Kitchen(Egg.raw(), Egg.cooked_for(6 * 60), Egg.cooked_for(11 * 60), spares: 3)
}

pub fn advance(now: F64, ticks: Size) {
  // The fingers take hold for just the ticks that the eggs are then given.
  claim before Kitchen.advance(_, given) { given == ticks and Hands.hold(ticks: ticks) returned _ }
  claim Kitchen.advance.calls.size == 1

  @hands.hold(edit @kitchen, now, ticks)
  if @kitchen.pieces.any(piece => piece.is_twirled()) { @has_twirled = true }
  for nest, piece in @kitchen.pieces {
    @histories[nest].record(piece, ticks, outlasts_dips: has(:lasting_charts))
  }

  @kitchen.advance(ticks)
}

// A button that's let go in another window is never reported.
task let_go_on_blur {
  loop {
    await Window.wait_for(["blur"])
    @hands.cancel_all(edit @kitchen)
  }
}

fn goal_poses() -> List<Pose> {
  List.filled_by(@kitchen.pieces.size, nest => {
    layout.pose(@kitchen.pieces[nest].place, nest, pointer: @hands.finger_on(nest) else Point {})
  })
}

pub fn glide(elapsed: F64) {
  share = 1.0 - (-18.0 * elapsed).exp()
  for nest, goal in goal_poses() { @poses[nest] += (goal - @poses[nest]) * share }
}

pub fn grip_chosen(grip: Grip) { @kitchen.take_hold(@chosen, grip) }

pub fn test_chosen() { @kitchen.start_test(@chosen) }

pub fn move(nest: Size, place: Place) {
  claim @kitchen.has_same_eggs(old @kitchen)
  claim @kitchen.pieces[nest].place == place or old @kitchen.pieces[nest].place == :served
  claim old @kitchen.pieces[nest].place != :served or identical(@kitchen, old @kitchen)

  @chosen = nest
  @kitchen.move(nest, place)
}

pub fn move_to_board(nest: Size) { move(nest, :board(@kitchen.spare_spot())) }

pub fn grip_all(grip: Grip) {
  for nest in 0..@kitchen.pieces.size { @kitchen.take_hold(nest, grip) }
}

pub fn choose(nest: Size) { @chosen = nest }

// Passes over any eggs that have been served.
pub fn choose_next() {
  count = @kitchen.pieces.size
  nests = List.filled_by(count, step => (@chosen + 1 + step) % count)
  @chosen = nests.first_where(nest => @kitchen.pieces[nest].place != :served) else return
}

pub fn dip_or_lift(nest: Size) {
  if @kitchen.pieces[nest].place == :spring { move_to_board(nest) } else { move(nest, :spring) }
}

// Only your own eggs can be cooked without the wait.
pub fn cook_chosen_to(seconds: Int) {
  claim if @mode == :cook and old @kitchen.pieces[@chosen].place is not :carried | :served {
    @kitchen.pieces[@chosen].egg.seconds_cooked()
      == max(seconds, old @kitchen.pieces[@chosen].egg.seconds_cooked())
  }

  // No other egg changes inside, in this game or in one that's waiting.
  claim every i, was in old @kitchen.pieces {
    i == @chosen or identical(@kitchen.pieces[i].egg, was.egg)
  }

  claim identical(@benches, old @benches)
  claim @mode == :cook or identical(@kitchen, old @kitchen)

  // The next pick is for the same egg.
  claim @chosen == old @chosen

  if not has(:picking_times) { return }
  if @kitchen.can_cook_to(@chosen, seconds) { @histories[@chosen].stop() }
  @hands.cook_to(edit @kitchen, @chosen, seconds)
}

pub fn press(id: Int, at: Point, pixel: F64) {
  if @hands.press(edit @kitchen, id, at, pixel) is some(nest) { @chosen = nest }
}

pub fn slide(id: Int, to: Point, now: F64) { @hands.slide(edit @kitchen, id, to, now) }

pub fn lift(id: Int, now: F64) { @hands.lift(edit @kitchen, id, now) }

pub fn carried_by(id: Int) -> Size? { @hands.carried_by(@kitchen, id) }

pub fn cancel(id: Int) { @hands.cancel(edit @kitchen, id) }

pub fn toggle_inside() { @sees_inside = not @sees_inside }

pub fn name(nest: Size) -> Text {
  match @mode {
    :cook => cast.name(nest, @eaten_counts[nest])
    :mystery => "Egg {cast.letter(nest)}"
    :breakfast => cast.breakfast_names[nest]
  }
}

pub fn eat(nest: Size) {
  @hands.eat(edit @kitchen, nest)
  @eaten_counts[nest] += 1
  @histories[nest] = History()
  @poses[nest] = Pose { ..layout.pose(:basket, nest), radius: 1.0 }
}

pub fn return_to_cooking() {
  claim @mode == :cook
  claim if old @benches.get(:cook) is some(left) { left.holds(@kitchen, @histories, @chosen) }

  lay_out(:cook, first_kitchen())
}

// A round that was left part way comes back as it was. Otherwise `eggs` are laid out afresh.
pub fn lay_out_mystery(eggs: [Egg]) {
  claim @mode == :mystery
  claim if not old @benches.has(:mystery) {
    @kitchen.pieces.size == 3
      and every i, piece in @kitchen.pieces { piece.egg == eggs[i] and piece.is_on_board() }
  }

  lay_out(:mystery, Kitchen(eggs[0], eggs[1], eggs[2], spares: 0))
}

// The same goes for a breakfast, whose eggs have been cooked for these times.
pub fn lay_out_breakfast(seconds: [Int]) {
  claim @mode == :breakfast
  claim if not old @benches.has(:breakfast) {
    @kitchen.pieces.size == seconds.size and every i, piece in @kitchen.pieces {
      piece.egg.seconds_cooked() == max(seconds[i], 0) and piece.place == :basket
    }
  }

  lay_out(:breakfast, Kitchen.in_basket(seconds))
}

// Brings back the game that's wanted, or if it wasn't put aside, starts a round of it with `fresh`.
fn lay_out(wanted: Mode, take fresh: Kitchen) {
  // A round that's in play isn't put aside too, where it could come back in place of a later one.
  claim @mode == wanted and not @benches.has(wanted)

  // A game comes back as it was put aside, and its eggs are handled by its own rules.
  claim identical(@hands, Hands(mode: wanted))
  claim if old @benches.get(wanted) is some(left) {
    left.holds(@kitchen, @histories, @chosen)
  } else {
    identical(@kitchen, fresh) and every history in @histories { identical(history, History()) }
  }

  // The game that you leave waits as it is, through any number of rounds of the others.
  claim if wanted != old @mode {
    @benches.get(old @mode) is some(kept) and kept.keeps(old @kitchen, old @histories, old @chosen)
  }

  claim every other, waiting in old @benches {
    other == wanted
      or other == old @mode
      or (@benches.get(other) is some(kept) and identical(kept, waiting))
  }

  if wanted != @mode {
    @hands.cancel_all(edit @kitchen)
    @benches[@mode] = Bench { kitchen: @kitchen, histories: @histories, chosen: @chosen }
  }

  blank_charts = fresh.pieces.map(_ => History())
  bench = @benches.swap_remove(wanted)
    else Bench { kitchen: fresh, histories: blank_charts, chosen: 0 }
  @mode = wanted
  @kitchen = bench.kitchen
  @histories = bench.histories
  @chosen = bench.chosen
  @hands = Hands(mode: wanted)
  @poses = goal_poses().map(pose => Pose { ..pose, radius: pose.radius / 2.0 })
}

// The rest of this file defines the words that the claims use. The page runs none of it.

spec fn Bench.holds(self, eggs: Kitchen, charts: List<History>, nest: Size) -> Bool {
  identical(@kitchen, eggs) and identical(@histories, charts) and @chosen == nest
}

// The bench has the game as it was, except that an egg that was in the air has been put down.
spec fn Bench.keeps(self, eggs: Kitchen, charts: List<History>, nest: Size) -> Bool {
  @holds(@kitchen, charts, nest)
    and @kitchen.has_same_eggs(eggs)
    and (identical(@kitchen, eggs) or any piece in eggs.pieces { piece.place == :carried })
}
