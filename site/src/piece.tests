import ./plain_egg { PlainEgg }
import ./samples { FrameTicks, Seconds, Speed, sample_times }

fn under_test(seconds_cooked: Int) -> Piece {
  var piece = Piece(Egg.cooked_for(seconds_cooked), :board(:left))
  piece.start_test()
  piece
}

test "a test takes 870 ticks, and reads from 515° for a raw egg down to 0° for a hard one" {
  sample = each(0..sample_times.size)
  reading = [515, 316, 124, 103, 29, 0][sample]
  var piece = under_test(sample_times[sample])
  piece.advance(869)
  expect piece.reading is none
  piece.advance(1)
  expect piece.reading == reading and piece.ticks_tested() is none

  // The egg creeps on, but its reading stands.
  piece.advance(500)
  expect piece.reading == reading
}

test "a test is Twirl and Touch done on time from rest, after any spin and at any frame rate" (
  cooked: Seconds,
  earlier: Speed,
  frame: FrameTicks,
) {
  var tested = Piece(Egg.cooked_for(cooked), :board(:left))
  tested.take_hold(Grip { spin: earlier * turn_a_second, ticks_left: 300 })
  tested.advance(300)

  var stilled = copy tested.egg
  stilled.still()
  var by_hand = Piece(stilled, :board(:left))
  by_hand.take_hold(twirl)
  by_hand.advance(120 + 240)
  by_hand.take_hold(touch)
  by_hand.advance(30 + 480)

  var model = PlainEgg.cooked_for(cooked)
  model.drive(F64(earlier), 300)
  model.still()
  model.drive(4.0, 120)
  model.coast(240)
  model.drive(0.0, 30)
  mark = model.shell().angle
  model.coast(480)

  tested.start_test()
  for done in 0..870 by frame { tested.advance(min(frame, 870 - done)) }
  reading = tested.reading else panic("there's no reading")
  expect tested.egg == by_hand.egg and tested.creep() == by_hand.creep()
  expect F64(reading).is_near(360.0 * (model.shell().angle - mark).abs(), 0.6)
}

type Upset = twirl | touch | move_along | put_away
type TickOfTest = Int where 0 <= it < 870

test "any other twirl, touch or move cancels a test, and leaves the last reading" (
  upset: Upset,
  at: TickOfTest,
) {
  var piece = under_test(360)
  piece.advance(870)
  piece.start_test()
  piece.advance(at)
  match upset {
    :twirl => piece.take_hold(twirl)
    :touch => piece.take_hold(touch)
    :move_along => piece.put(:board(:right))
    :put_away => piece.put(:basket)
  }

  piece.advance(870)
  expect piece.ticks_tested() is none and piece.reading == 103
}

test "the briefest dip takes a reading away" {
  var piece = under_test(360)
  piece.advance(870)
  for place in [Place.spring, :board(:left)] { piece.put(place) }
  expect piece.reading is none
}

test "an egg that's off the board can't be tested" {
  var piece = Piece(Egg.raw(), each(Place.basket, :spring, :carried))
  piece.start_test()
  piece.advance(870)
  expect piece.reading is none and piece.egg.shell.angle == 0
}
