import ./egg { Egg }
import ./piece { Grip, Place, touch, twirl }
import ./samples { RunnyMinutes, Speed }
import ./wheel { turn_a_second }

// Runs frames of a quarter of a second.
fn run(edit history: History, edit piece: Piece, frames: Int) {
  for _ in 0..frames {
    history.record(piece, 60)
    piece.advance(60)
  }
}

test "the record runs until the egg has been still for two seconds, and a twirl starts it over" {
  var history = History(), piece = Piece(Egg.cooked_for(600), :board(:left))
  run(edit history, edit piece, 4)
  expect history.samples.is_empty()

  piece.take_hold(twirl)
  run(edit history, edit piece, 3)
  piece.take_hold(touch)
  run(edit history, edit piece, 20)
  expect history.samples.map(sample => sample.hand)
    == [Hand.twirling, :twirling, :away, :touching] + List.filled(9, Hand.away)
  expect history.samples.map(sample => sample.tick) == List.filled_by(13, frame => 60 * frame)
  expect history.samples[2].shell == twirl.spin and history.samples[4].shell == 0

  piece.take_hold(twirl)
  run(edit history, edit piece, 1)
  expect history.samples.size == 1
}

test "a twirl that goes on and on keeps only its last twenty seconds" {
  var history = History(), piece = Piece(Egg.raw(), :board(:left))
  piece.take_hold(Grip { ..twirl, ticks_left: 100_000 })
  run(edit history, edit piece, 200)
  expect history.samples.size == 81
}

test "a jammy egg that's held until it can't restart has no longer a chart than a hard one" {
  var ends = List<Int?>()
  for seconds in [510, 660] {
    var history = History(), piece = Piece(Egg.cooked_for(seconds), :board(:left))
    piece.take_hold(twirl)
    run(edit history, edit piece, 6)
    piece.take_hold(Grip { ..touch, ticks_left: 2 * ticks_a_second })
    run(edit history, edit piece, 40)
    expect piece.creep() == 0
    ends.push(history.samples.last()?.tick)
  }

  expect ends[0] == ends[1]
}

type Frames = Int where 1 <= it <= 16

// A hand has the egg for some frames, and then leaves it for some.
data Move { speed: Speed, held: Frames, left: Frames }
type Moves = List<Move> where it.size <= 3

test "the record doesn't end until the liquid has settled" (minutes: RunnyMinutes, held: Frames) {
  var history = History(), piece = Piece(Egg.cooked_for(60 * minutes), :board(:left))
  piece.take_hold(twirl)
  run(edit history, edit piece, 6)
  piece.take_hold(Grip { ..touch, ticks_left: 60 * held })
  run(edit history, edit piece, 80)

  last = history.samples.last() else panic("nothing was recorded")
  expect not history.is_running and last.liquid.all(spin => spin.abs() < turn_a_second / 50)
}

type Dips = List<Frames> where it.size <= 5

test "a chart lasts through any dips until a layer sets, and the next twirl makes a new one" (
  minutes: RunnyMinutes,
  dips: Dips,
) {
  var history = History(), piece = Piece(Egg.cooked_for(60 * minutes), :board(:left))
  piece.take_hold(twirl)
  run(edit history, edit piece, 4)
  (charted, runny) = (copy history.samples, piece.egg.liquid.size)
  for frames in dips {
    for place in [Place.spring, :board(:left)] {
      piece.put(place)
      run(edit history, edit piece, frames)
      expect history.chart(piece.egg) == if piece.egg.liquid.size == runny { charted } else { [] }
    }
  }

  piece.take_hold(twirl)
  run(edit history, edit piece, 1)
  expect history.chart(piece.egg).map(sample => sample.liquid.size) == [piece.egg.liquid.size]
}

test "a chart that doesn't outlast dips is emptied by one that's over within a frame" {
  var history = History(), piece = Piece(Egg.cooked_for(360), :board(:left))
  for _ in 0..2 {
    piece.take_hold(twirl)
    for _ in 0..4 {
      history.record(piece, 60, outlasts_dips: false)
      piece.advance(60)
    }

    expect history.chart(piece.egg).size == 4
    for place in [Place.spring, :board(:left)] { piece.put(place) }
    history.record(piece, 60, outlasts_dips: false)
    expect history.chart(piece.egg).is_empty()
  }
}

// A hard egg whose shell goes just as this one's does, in the same hand.
fn solid_twin(piece: Piece, take hard: Egg) -> Piece {
  hard.drive(piece.egg.shell.spin())
  var twin = Piece(hard, piece.place)
  if piece.grip is some(grip) and grip.ticks_left > 0 { twin.take_hold(grip) }
  twin
}

fn seen_from_outside(history: History) -> List<Sample> {
  history.samples.map(sample => Sample { ..sample, liquid: [] })
}

test "but for the liquid's own lines, a chart shows only what the shell and the hand did" (
  minutes: RunnyMinutes,
  moves: Moves,
) {
  hard = Egg.cooked_for(600)
  var piece = Piece(Egg.cooked_for(60 * minutes), :board(:left))
  var history = History(), twin_history = History()
  for move in moves {
    // Each twirl is followed by a touch.
    for speed in [move.speed, 0] {
      piece.take_hold(Grip { spin: speed * turn_a_second, ticks_left: 60 * move.held })
      for _ in 0..move.held + move.left {
        twin_history.record(solid_twin(piece, hard), 60)
        run(edit history, edit piece, 1)
      }

      expect seen_from_outside(history) == seen_from_outside(twin_history)
    }
  }
}
