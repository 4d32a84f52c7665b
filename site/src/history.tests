import ./egg { Egg }
import ./piece { Grip, touch, twirl }

// Runs frames of a quarter of a second.
fn run(edit history: History, edit piece: Piece, frames: Int) {
  for _ in 0..frames {
    history.record(piece, 60)
    piece.advance(60)
  }
}

test "the record runs from a twirl until the egg is still, and the next twirl starts it over" {
  var history = History(), piece = Piece(Egg.cooked_for(600), :board(:left))
  run(edit history, edit piece, 4)
  expect history.samples.is_empty()

  piece.take_hold(twirl)
  run(edit history, edit piece, 3)
  piece.take_hold(touch)
  run(edit history, edit piece, 20)
  expect history.samples.map(sample => sample.hand)
    == [:twirling, :twirling, :away, :touching, :away]
  expect history.samples.map(sample => sample.tick) == [0, 60, 120, 180, 240]
  expect history.samples[2].shell == twirl.spin and history.samples[4].shell == 0

  piece.take_hold(twirl)
  run(edit history, edit piece, 1)
  expect history.samples.size == 1
}

test "a twirl that goes on and on keeps only its last twenty seconds" {
  var history = History(), piece = Piece(Egg.raw(), :board(:left))
  piece.take_hold(Grip { ..twirl, ticks_left: 100_000 })
  run(edit history, edit piece, 200)
  expect history.samples.size == 81
}

test "a jammy egg that's held until it can't restart has no longer a chart than a hard one" {
  var ends = List<Int?>()
  for seconds in [510, 660] {
    var history = History(), piece = Piece(Egg.cooked_for(seconds), :board(:left))
    piece.take_hold(twirl)
    run(edit history, edit piece, 6)
    piece.take_hold(Grip { ..touch, ticks_left: 2 * ticks_a_second })
    run(edit history, edit piece, 40)
    expect piece.creep() == 0
    ends.push(history.samples.last()?.tick)
  }

  expect ends[0] == ends[1]
}
