import ./layers { layers }
import ./piece { fastest_spin, test_length, touch, twirl }
import ./samples { FrameTicks, Seconds, Speed }
import ./wheel { degrees, ticks_a_second, turn_a_second }

// A raw, a soft and a hard egg on the board, and two raw ones in the basket.
fn five_eggs() -> Kitchen {
  Kitchen(Egg.raw(), Egg.cooked_for(360), Egg.cooked_for(660), spares: 2)
}

fn places(kitchen: Kitchen) -> List<Place> { kitchen.pieces.map(piece => piece.place) }

test "only the time in the spring counts, and two dips add up" {
  var kitchen = five_eggs()
  for place in [Place.spring, :carried, :board(:left), :spring, :basket] {
    kitchen.move(3, place)
    kitchen.advance(2 * ticks_a_second)
  }

  expect kitchen.pieces.map(piece => piece.egg.seconds_cooked()) == [0, 360, 660, 120, 0]
}

test "an egg that's put on a taken spot sends the other to the basket" {
  var kitchen = five_eggs()
  kitchen.move(4, :board(:middle))
  expect places(kitchen) == [:board(:left), :basket, :board(:right), :basket, :board(:middle)]
}

test "eggs that come to a full board don't push each other off" {
  var kitchen = five_eggs()
  for nest in [3, 4] { kitchen.move(nest, :board(kitchen.spare_spot())) }
  expect places(kitchen) == [:basket, :basket, :board(:right), :board(:left), :board(:middle)]
}

test "an empty spot is used before a taken one" {
  var kitchen = five_eggs()
  kitchen.move(2, :spring)
  expect kitchen.spare_spot() == :right
}

test "an egg that's off the board can't be twirled" {
  var kitchen = five_eggs()
  kitchen.take_hold(3, twirl)
  kitchen.advance(10)
  expect kitchen.pieces[3].egg == Egg.raw()
}

test "a spinning egg that's taken off the board stops turning, though its liquid goes on" {
  var kitchen = five_eggs()
  kitchen.take_hold(1, twirl)
  kitchen.advance(ticks_a_second)
  before = copy kitchen.pieces[1].egg
  kitchen.move(1, each(Place.basket, :spring, :carried))
  kitchen.advance(30)

  after = kitchen.pieces[1].egg
  expect after.shell.spin() == 0 and after.shell.angle == before.shell.angle
  expect after.liquid[0].angle > before.liquid[0].angle
}

test "a twirl has a top speed, and lets go by itself" {
  var kitchen = five_eggs()
  kitchen.take_hold(2, Grip { spin: -100 * fastest_spin, ticks_left: 5 })
  kitchen.advance(5)
  expect kitchen.pieces[2].egg.shell.spin() == -fastest_spin
  kitchen.advance(1)
  expect kitchen.pieces[2].grip is none
}

test "creep is measured from the touch that stopped the egg, until the next twirl" {
  var kitchen = five_eggs()
  kitchen.take_hold(1, touch)
  expect kitchen.pieces[1].creep() is none

  kitchen.take_hold(1, twirl)
  kitchen.advance(ticks_a_second)
  stopped_at = copy kitchen.pieces[1].egg.shell.angle
  kitchen.take_hold(1, touch)
  kitchen.advance(ticks_a_second)
  expect kitchen.pieces[1].egg.shell.angle > stopped_at
  expect kitchen.pieces[1].creep() == kitchen.pieces[1].egg.shell.angle - stopped_at

  kitchen.take_hold(1, twirl)
  expect kitchen.pieces[1].creep() is none
}

type TwirlSpeed = Int where 3 <= it <= 6
type Pause = Int where 0 <= it <= 2 * ticks_a_second

// The proof starts from the spin that's left when the finger lifts. This shows that a quick touch
// leaves enough.
test "after a twirl and a quick touch, any egg creeps on unless it's hard" (
  cooked: Seconds,
  speed: TwirlSpeed,
  way: Way,
  pause: Pause,
  frame: FrameTicks,
) {
  sign = if way == :clockwise { 1 } else { -1 }
  var kitchen = Kitchen(Egg.cooked_for(cooked), Egg.raw(), Egg.raw(), spares: 0)
  kitchen.take_hold(0, Grip { ..twirl, spin: sign * speed * turn_a_second })
  kitchen.advance(twirl.ticks_left + pause)
  kitchen.take_hold(0, touch)
  for _ in 0..ticks_a_second / frame { kitchen.advance(frame) }

  creep = sign * (kitchen.pieces[0].creep() else panic("the touch left no mark"))
  expect if cooked >= 600 { creep == 0 } else { creep > 0 }
}

test "three eggs are tested at once, and only the one that's pushed off the board has no reading" {
  var kitchen = five_eggs()
  for nest in 0..3 {
    kitchen.start_test(nest)
    kitchen.advance(100)
  }

  kitchen.move(3, :board(:middle))
  kitchen.advance(4 * ticks_a_second)
  expect kitchen.pieces.map(piece => piece.reading) == [some(515), none, some(0), none, none]
}

type Handling = hold(Speed, FrameTicks) | begin_test | dip | put_away | put_back | pick(Seconds)

test "whatever was done to an egg, it reads as a fresh one with the same layers set does" (
  cooked: Seconds,
  earlier: List<(Handling, Pause)>,
) {
  var kitchen = Kitchen(Egg.cooked_for(cooked), Egg.raw(), Egg.raw(), spares: 0)
  for (handling, pause) in earlier {
    match handling {
      :hold(speed, ticks) =>
        kitchen.take_hold(0, Grip { spin: speed * turn_a_second, ticks_left: ticks })
      :begin_test => kitchen.start_test(0)
      :dip => kitchen.move(0, :spring)
      :put_away => kitchen.move(0, :basket)
      :put_back => kitchen.move(0, :board(:left))
      :pick(seconds) => kitchen.cook_to(0, seconds)
    }

    kitchen.advance(pause)
  }

  if not kitchen.pieces[0].is_on_board() { kitchen.move(0, :board(:left)) }
  last_to_set = layers.get(kitchen.pieces[0].egg.liquid.size)?.sets_after else 0
  var fresh = Kitchen(Egg.cooked_for(last_to_set), Egg.raw(), Egg.raw(), spares: 0)
  expect reading_of_first(edit kitchen) == reading_of_first(edit fresh)
}

fn reading_of_first(edit kitchen: Kitchen) -> Int {
  kitchen.start_test(0)
  kitchen.advance(test_length)
  kitchen.pieces[0].reading else panic("the test gave no reading")
}

test "a served egg stays served, and takes no other egg's spot" {
  var kitchen = five_eggs()
  kitchen.move(3, :spring)
  kitchen.move(3, :served)
  kitchen.move(3, each(Place.basket, :spring, :board(:left), :carried))
  kitchen.advance(ticks_a_second)
  expect places(kitchen) == [:board(:left), :board(:middle), :board(:right), :served, :basket]
  expect kitchen.pieces[3].egg == Egg.raw()
}

type Step = Int where 0 <= it <= 48
type TickOfTest = Int where 0 <= it <= 1000
type Start = on_board | in_basket | in_spring

test "an egg that's cooked at once is the same as one that waited in the spring, frame by frame" (
  cooked: Seconds,
  at: TickOfTest,
  start: Start,
  step: Step,
  frame: FrameTicks,
) {
  var picked = Kitchen(Egg.raw(), Egg.cooked_for(cooked), Egg.cooked_for(360), spares: 1)
  for nest in 0..3 { picked.start_test(nest) }
  picked.advance(at)
  if start != :on_board {
    picked.move(1, if start == :in_basket { :basket } else { :spring })
  }

  picked.advance(5)

  before = copy picked
  picked.cook_to(1, 15 * step)

  var waited = copy before
  if waited.pieces[1].egg.seconds_cooked() < 15 * step { waited.move(1, :spring) }
  while waited.pieces[1].egg.seconds_cooked() < 15 * step {
    waited.advance(min(frame, 120 * step - waited.pieces[1].egg.ticks_cooked))
  }

  if waited.pieces[1].place == :spring {
    waited.move(1, if start == :in_basket { :basket } else { :board(:middle) })
  }

  expect picked.pieces[1] == waited.pieces[1]
  for nest in [0, 2, 3] { expect picked.pieces[nest] == before.pieces[nest] }
}

test "a soft egg that's brought to 6:15 a second after its twirl stops, and then turns 104°" {
  var kitchen = five_eggs()
  kitchen.take_hold(1, twirl)
  kitchen.advance(ticks_a_second)
  start = copy kitchen.pieces[1].egg.shell.angle
  kitchen.cook_to(1, 375)
  expect kitchen.pieces[1].egg.shell.spin() == 0
  kitchen.advance(20 * ticks_a_second)
  expect degrees(kitchen.pieces[1].egg.shell.angle - start) == 104
}

test "a time that an egg has already had changes nothing" {
  var kitchen = five_eggs()
  kitchen.start_test(1)
  kitchen.advance(each(200, 900))
  before = copy kitchen
  kitchen.cook_to(1, each(0, 285, 345, 360))
  expect kitchen == before
}

test "a pick lifts an egg out of the spring as Lift out does, even when it's too late" {
  var kitchen = five_eggs()
  kitchen.move(3, :spring)
  kitchen.advance(ticks_a_second)
  (picked, cooked) = each((600, 600), (15, 30))
  kitchen.cook_to(3, picked)
  expect places(kitchen) == [:basket, :board(:middle), :board(:right), :board(:left), :basket]
  expect kitchen.pieces.map(piece => piece.egg.seconds_cooked()) == [0, 360, 660, cooked, 0]
}

test "an egg that's being carried, or has been served, can't be cooked at once" {
  var kitchen = five_eggs()
  kitchen.move(1, each(Place.carried, :served))
  before = copy kitchen
  kitchen.cook_to(1, 720)
  expect kitchen == before
}
