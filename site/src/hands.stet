// What fingers, or a mouse, do to the eggs. Times are in milliseconds.
import ./doneness { doneness }
import ./kitchen { Kitchen }
import ./layout
import ./mode { Mode }
import ./piece { Grip, Piece, Place, touch }
import ./point { Point }
import ./press { Press }
import ./swirl { Swirl }
import ./wheel { ticks_a_second }

// A finger slips off an egg on the board when it's further than this from the center.
const reach = layout.ring_radius + 26.0

// A flick often ends over the spring, so a finger has to stay off the board for this long before
// it counts as picking the egg up.
const pick_up_delay = 200.0

// A flick is over too soon to stir the liquid, so the shell is driven for a little longer.
const follow_through_ticks = ticks_a_second * 3 / 10

type Doing = pressing(Press) | twirling | slipped(left_board_at: F64?) | carrying

data Finger {
  id: Int,
  nest: Size,
  origin: Place,
  at: Point,
  doing: Doing,
  swirl: Swirl,
  pixel: F64,
}

pub type Hands { fingers: List<Finger>, mode: Mode }
  // An egg has one finger on it at most.
  claim every later in 0..@fingers.size {
    every earlier in 0..later { @fingers[earlier].nest != @fingers[later].nest }
  }

pub fn Hands.new(mode: Mode = :cook) -> Hands { Hands { fingers: [], mode } }

// Returns the nest of the egg that was pressed. A CSS pixel is `pixel` of the scene's units.
pub fn Hands.press(edit self, edit kitchen: Kitchen, id: Int, at: Point, pixel: F64) -> Size? {
  claim kitchen.has_same_eggs(old kitchen) and no_egg_is_dipped(old kitchen, kitchen)
  claim (old self).explains_twirls(old kitchen, kitchen)

  // A press on the board is a touch, even if the finger lifts before the next frame.
  claim if result is some(nest) and kitchen.pieces[nest].is_on_board() {
    kitchen.pieces[nest].has_grip(touch)
  }

  // No press on an egg is ignored, unless another finger is on that egg.
  claim if result is none and layout.nest_under(kitchen, at) is some(nest) {
    any finger in @fingers { finger.nest == nest and finger.doing is not :slipped(_) }
  }

  // If this pointer is down already, its release was never reported.
  @cancel(edit kitchen, id)
  nest = try layout.nest_under(kitchen, at)

  // A finger that has slipped off the egg gives it up to one that's on it.
  @fingers.retain(finger => finger.nest != nest or finger.doing is not :slipped(_))
  if @fingers.any(finger => finger.nest == nest) { return none }

  origin = kitchen.pieces[nest].place
  doing = Doing.pressing(Press { rested_at: at, landed_at: at })
  @fingers.push(Finger { id, nest, origin, at, doing, swirl: Swirl(), pixel })
  kitchen.take_hold(nest, touch)
  nest
}

pub fn Hands.slide(edit self, edit kitchen: Kitchen, id: Int, to: Point, now: F64) {
  claim kitchen.has_same_eggs(old kitchen) and no_egg_is_dipped(old kitchen, kitchen)

  // A finger twirls no egg but its own, and not while it only skids.
  claim every nest, was in old kitchen.pieces {
    if kitchen.pieces[nest].is_twirled() and not was.is_twirled() {
      any finger in old @fingers {
        finger.id == id and finger.nest == nest and not finger.only_skids(to)
      }
    }
  }

  // A press that stays near where it landed leaves every egg as it was, and is still a press.
  claim if every finger in old @fingers { finger.id != id or finger.stays_where_it_landed(to) } {
    identical(kitchen, old kitchen)
      and every finger in @fingers { finger.id != id or finger.stays_where_it_landed(to) }
  }

  @drop_lost_eggs(kitchen)
  for edit finger in @fingers {
    if finger.id == id { finger.slide(edit kitchen, to, now, @mode) }
  }
}

pub fn Hands.lift(edit self, edit kitchen: Kitchen, id: Int, now: F64) {
  claim kitchen.has_same_eggs(old kitchen)
  claim (old self).explains_twirls(old kitchen, kitchen)

  // Cooking can't be undone, so an egg goes into the spring only if this finger asked for that.
  claim every nest, was in old kitchen.pieces {
    if kitchen.pieces[nest].place == :spring and was.place != :spring {
      any finger in old @fingers {
        finger.id == id and finger.nest == nest and finger.dips(was, @mode)
      }
    }
  }

  finger = @remove(kitchen, id) else return
  match finger.doing {
    :pressing(_) => tap(edit kitchen, finger.nest, @mode)
    :twirling => finger.let_fly(edit kitchen, now)
    :slipped(_) => return
    :carrying => kitchen.move(finger.nest, layout.place_under(finger.at) else finger.fallback())
  }
}

pub fn Hands.cancel(edit self, edit kitchen: Kitchen, id: Int) {
  claim kitchen.has_same_eggs(old kitchen) and no_egg_is_dipped(old kitchen, kitchen)
  claim (old self).explains_twirls(old kitchen, kitchen)

  finger = @remove(kitchen, id) else return
  if finger.doing is :carrying { kitchen.move(finger.nest, finger.fallback()) }
}

pub fn Hands.cancel_all(edit self, edit kitchen: Kitchen) {
  claim kitchen.has_same_eggs(old kitchen) and no_egg_is_dipped(old kitchen, kitchen)
  claim (old self).explains_twirls(old kitchen, kitchen)

  // Only an egg that's in the air has to be moved.
  claim identical(kitchen, old kitchen)
    or any piece in old kitchen.pieces { piece.place == :carried }

  for id in @fingers.map(finger => finger.id) { @cancel(edit kitchen, id) }
}

// A finger that's on the old egg mustn't end up holding the new one.
pub fn Hands.eat(edit self, edit kitchen: Kitchen, nest: Size) {
  claim every finger in @fingers { finger.nest != nest }
  claim kitchen.pieces[nest].place == :basket and kitchen.pieces[nest].egg.ticks_cooked == 0

  // No other egg is disturbed, and nor is a finger that's on one.
  claim every i, was in old kitchen.pieces { i == nest or identical(kitchen.pieces[i], was) }
  claim every finger in old @fingers {
    finger.nest == nest or any kept in @fingers { identical(kept, finger) }
  }

  @fingers.retain(finger => finger.nest != nest)
  kitchen.eat(nest)
}

// A finger loses an egg that's dipped, though this dip is over before the finger could notice.
pub fn Hands.cook_to(edit self, edit kitchen: Kitchen, nest: Size, seconds: Int) {
  claim if (old kitchen).can_cook_to(nest, seconds) {
    every finger in @fingers { finger.nest != nest }
  } else {
    identical(self, old self)
  }

  claim every finger in old @fingers {
    finger.nest == nest or any kept in @fingers { identical(kept, finger) }
  }

  if kitchen.can_cook_to(nest, seconds) { @fingers.retain(finger => finger.nest != nest) }
  kitchen.cook_to(nest, seconds)
}

// Keeps hold of the eggs through a frame that's `ticks` long.
pub fn Hands.hold(edit self, edit kitchen: Kitchen, now: F64, ticks: Size) {
  claim kitchen.has_same_eggs(old kitchen) and no_egg_is_dipped(old kitchen, kitchen)
  claim (old self).explains_twirls(old kitchen, kitchen)

  // A finger that rests on an egg holds it still for the whole frame, and for a tick at least.
  claim every finger in old @fingers {
    if finger.rests_on_egg(old kitchen) { kitchen.pieces[finger.nest].has_grip(still_for(ticks)) }
  }

  @drop_lost_eggs(kitchen)
  spec fingers = @fingers
  for done, edit finger in @fingers {
    invariant every other in fingers[..done] {
      if other.rests_on_egg(old kitchen) { kitchen.pieces[other.nest].has_grip(still_for(ticks)) }
    }

    invariant every nest, piece in old kitchen.pieces {
      kitchen.pieces[nest].place == piece.place
        or any other in fingers[..done] { other.nest == nest }
    }

    match finger.doing {
      :pressing(_) | :twirling if finger.origin is :board(_) =>
        finger.hold(edit kitchen, now, ticks)
      :slipped(some(since)) if @mode.has(:dips) and now - since >= pick_up_delay =>
        finger.pick_up(edit kitchen)
      else => continue
    }
  }
}

pub fn Hands.finger_on(self, nest: Size) -> Point? {
  @fingers.first_where(finger => finger.nest == nest)?.at
}

// The nest of the egg that a finger has in the air.
pub fn Hands.carried_by(self, kitchen: Kitchen, id: Int) -> Size? {
  claim if result is some(nest) { kitchen.pieces[nest].place == :carried }

  finger = try @fingers.first_where(other => other.id == id and other.doing is :carrying)
  if kitchen.pieces[finger.nest].place == :carried { finger.nest } else { none }
}

fn Hands.remove(edit self, kitchen: Kitchen, id: Int) -> Finger? {
  @drop_lost_eggs(kitchen)
  @fingers.remove(try @fingers.find_where(finger => finger.id == id))
}

// A key or another finger can move an egg away from the finger that's on it.
fn Hands.drop_lost_eggs(edit self, kitchen: Kitchen) {
  @fingers.retain(finger => {
    expected = if finger.doing is :carrying { Place.carried } else { finger.origin }
    kitchen.pieces[finger.nest].place == expected
  })
}

fn Finger.hold(edit self, edit kitchen: Kitchen, now: F64, ticks: Size) {
  pace = @swirl.spin(now)

  // A finger that has come to rest is a fresh press, so it too may skid as it lifts.
  if pace == 0 {
    @doing = :pressing(Press { rested_at: @at, landed_at: @landed_at() })
  }

  spin = if @doing is :twirling { pace } else { 0 }
  kitchen.take_hold(@nest, Grip { spin, ticks_left: max(ticks, 1) })
}

// Where the finger landed, if it has only skidded about that point ever since.
fn Finger.landed_at(self) -> Point? {
  if @doing is :pressing(press) { press.landed_at } else { none }
}

fn Finger.slide(edit self, edit kitchen: Kitchen, to: Point, now: F64, mode: Mode) {
  if @doing is :pressing(press) {
    if press.moved_to(to, @pixel) is some(skidded) {
      @doing = :pressing(skidded)
    } else if @origin is :board(_) {
      @doing = :twirling
    } else {
      @pick_up(edit kitchen)
    }
  }

  if @origin is :board(spot) and @doing is not :carrying {
    @slide_on_board(edit kitchen, layout.spot_center(spot), to, now, mode)
  }

  @at = to
}

fn Finger.slide_on_board(
  edit self,
  edit kitchen: Kitchen,
  center: Point,
  to: Point,
  now: F64,
  mode: Mode,
) {
  // A tap at the edge of the ring doesn't slip off by skidding.
  is_in_reach = center.distance_to(to) <= reach or @landed_at() is not none
  if is_in_reach and @doing is :slipped(_) { @doing = :twirling }

  // A skid is timed too, or a slow drift would later count as one quick stroke.
  if @doing is not :slipped(_) { @swirl.add(@at - center, to - center, now) }
  if not is_in_reach { @slip(edit kitchen, is_on_board(to, mode), now) }
}

// The finger is out of its egg's reach. A twirl ends there, as a flick.
fn Finger.slip(edit self, edit kitchen: Kitchen, is_over_board: Bool, now: F64) {
  if @doing is :twirling { @let_fly(edit kitchen, now) }
  if is_over_board {
    @doing = :slipped(none)
  } else if @doing is not :slipped(some(_)) {
    @doing = :slipped(now)
  }
}

// Dishes lie beside the scene or below it, so where there are any, every edge leads off the board.
fn is_on_board(point: Point, mode: Mode) -> Bool {
  point.y >= layout.board_top and (layout.is_in_scene(point) or not mode.has(:dishes))
}

fn Finger.let_fly(self, edit kitchen: Kitchen, now: F64) {
  spin = @swirl.spin(now)
  if spin != 0 {
    kitchen.take_hold(@nest, Grip { spin, ticks_left: follow_through_ticks })
  }
}

fn Finger.pick_up(edit self, edit kitchen: Kitchen) {
  @doing = :carrying
  kitchen.move(@nest, :carried)
}

// A carried egg that isn't put anywhere goes back to where it came from, unless it would cook
// there.
fn Finger.fallback(self) -> Place {
  if @origin == :spring { :basket } else { @origin }
}

// A tap sends an egg on to its next stop. Cooking can't be undone, so a tap never puts a cooked
// egg back in the spring.
fn tap(edit kitchen: Kitchen, nest: Size, mode: Mode) {
  claim if mode == :breakfast and old kitchen.pieces[nest].place == :basket {
    kitchen.pieces[nest].place == :board((old kitchen).spare_spot())
  }

  if kitchen.pieces[nest].is_on_board() { return }
  needs_cooking = mode.has(:tapping_to_dip)
    and kitchen.pieces[nest].place == :basket
    and doneness(kitchen.pieces[nest].egg) == :raw
  kitchen.move(nest, if needs_cooking { :spring } else { :board(kitchen.spare_spot()) })
}

// The rest of this file defines the words that the claims use. The page runs none of it.

// Any new twirl is the work of a finger that had already slid across that egg. So a tap can't make
// a hard egg seem to start again.
spec fn Hands.explains_twirls(self, before: Kitchen, after: Kitchen) -> Bool {
  every nest, was in before.pieces {
    if after.pieces[nest].is_twirled() and not was.is_twirled() {
      any finger in @fingers { finger.nest == nest and finger.doing is :twirling }
    }
  }
}

spec fn no_egg_is_dipped(before: Kitchen, after: Kitchen) -> Bool {
  every nest, was in before.pieces { was.place == :spring or after.pieces[nest].place != :spring }
}

// The finger has carried its egg to the water, or is tapping a raw one of your own in the basket.
spec fn Finger.dips(self, piece: Piece, mode: Mode) -> Bool {
  if @doing is :carrying {
    layout.place_under(@at) == Place.spring
  } else {
    mode == :cook
      and @doing is :pressing(_)
      and piece.place == :basket
      and doneness(piece.egg) == :raw
  }
}

spec fn Finger.only_skids(self, to: Point) -> Bool {
  @doing is :pressing(press) and press.moved_to(to, @pixel) is not none
}

// The limit is written out on purpose, so that a slip in press.stet can't hide in both.
spec fn Finger.stays_where_it_landed(self, to: Point) -> Bool {
  @doing is :pressing(press)
    and press.landed_at is some(from)
    and from.distance_to(to) < 19.0 * @pixel
}

spec fn Finger.rests_on_egg(self, kitchen: Kitchen) -> Bool {
  @doing is :pressing(_) and @origin is :board(_) and kitchen.pieces.get(@nest)?.place == @origin
}

spec fn still_for(ticks: Size) -> Grip { Grip { spin: 0, ticks_left: max(ticks, 1) } }
