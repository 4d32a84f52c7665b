// The eggs of the game that's being played, and what the player can do to them.
import ./egg { Egg }
import ./hands { Hands }
import ./history { History }
import ./kitchen { Kitchen }
import ./mode { Feature, Mode }
import ./piece { Grip, Place }
import ./point { Point }
import ./poses { Poses }

part swap

pub var mode = Mode.cook

pub var kitchen = first_kitchen()
pub var histories = @kitchen.pieces.map(_ => History())
pub var hands = Hands()
pub var poses = Poses(@kitchen, @hands)

// The nest of the egg that the panel shows.
pub var chosen: Size = 1
pub live chosen_piece = @kitchen.pieces[@chosen]

// Until the player has twirled an egg, an arrow shows how.
pub var has_twirled = false

pub fn has(feature: Feature) -> Bool { @mode.has(feature) }

fn first_kitchen() -> Kitchen {
  Kitchen(Egg.raw(), Egg.cooked_for(6 * 60), Egg.cooked_for(11 * 60), spares: 3)
}

pub fn advance(now: F64, ticks: Size) {
  // The fingers take hold for just the ticks that the eggs are then given.
  claim before Kitchen.advance(_, given) { given == ticks and Hands.hold(ticks: ticks) returned _ }
  claim Kitchen.advance.calls.size == 1

  @hands.hold(edit @kitchen, now, ticks)
  if @kitchen.pieces.any(piece => piece.is_twirled()) { @has_twirled = true }
  for nest, piece in @kitchen.pieces {
    @histories[nest].record(piece, ticks, outlasts_dips: has(:lasting_charts))
  }

  @kitchen.advance(ticks)
}

pub fn glide(elapsed: F64) { @poses.glide_toward(Poses(@kitchen, @hands), elapsed) }

// A button that's let go in another window is never reported.
task let_go_on_blur {
  loop {
    await Window.wait_for(["blur"])
    @hands.cancel_all(edit @kitchen)
  }
}

pub fn grip_chosen(grip: Grip) { @kitchen.take_hold(@chosen, grip) }

pub fn test_chosen() { @kitchen.start_test(@chosen) }

pub fn move(nest: Size, place: Place) {
  claim @kitchen.has_same_eggs(old @kitchen)
  claim @kitchen.pieces[nest].place == place or old @kitchen.pieces[nest].place == :served
  claim old @kitchen.pieces[nest].place != :served or identical(@kitchen, old @kitchen)

  @chosen = nest
  @kitchen.move(nest, place)
}

pub fn move_to_board(nest: Size) { move(nest, :board(@kitchen.spare_spot())) }

pub fn grip_all(grip: Grip) {
  for nest in 0..@kitchen.pieces.size { @kitchen.take_hold(nest, grip) }
}

pub fn choose(nest: Size) { @chosen = nest }

// Passes over any eggs that have been served.
pub fn choose_next() {
  count = @kitchen.pieces.size
  nests = List.filled_by(count, step => (@chosen + 1 + step) % count)
  @chosen = nests.first_where(nest => @kitchen.pieces[nest].place != :served) else return
}

pub fn dip_or_lift(nest: Size) {
  if @kitchen.pieces[nest].place == :spring { move_to_board(nest) } else { move(nest, :spring) }
}

// Only your own eggs can be cooked without the wait.
pub fn cook_chosen_to(seconds: Int) {
  claim if @mode == :cook and old @kitchen.pieces[@chosen].place is not :carried | :served {
    @kitchen.pieces[@chosen].egg.seconds_cooked()
      == max(seconds, old @kitchen.pieces[@chosen].egg.seconds_cooked())
  }

  // No other egg changes inside, in this game or in one that's waiting.
  claim every i, was in old @kitchen.pieces {
    i == @chosen or identical(@kitchen.pieces[i].egg, was.egg)
  }

  claim identical(@benches, old @benches)
  claim @mode == :cook or identical(@kitchen, old @kitchen)

  // The next pick is for the same egg.
  claim @chosen == old @chosen

  if not has(:picking_times) { return }
  if @kitchen.can_cook_to(@chosen, seconds) { @histories[@chosen].stop() }
  @hands.cook_to(edit @kitchen, @chosen, seconds)
}

pub fn press(id: Int, at: Point, pixel: F64) {
  if @hands.press(edit @kitchen, id, at, pixel) is some(nest) { @chosen = nest }
}

pub fn slide(id: Int, to: Point, now: F64) { @hands.slide(edit @kitchen, id, to, now) }

pub fn lift(id: Int, now: F64) { @hands.lift(edit @kitchen, id, now) }

pub fn carried_by(id: Int) -> Size? { @hands.carried_by(@kitchen, id) }

pub fn cancel(id: Int) { @hands.cancel(edit @kitchen, id) }

pub fn eat(nest: Size) {
  @hands.eat(edit @kitchen, nest)
  @histories[nest] = History()
  @poses.start_fresh(nest)
}
