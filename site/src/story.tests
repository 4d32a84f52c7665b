import ./piece { Grip, Place, touch, twirl }
import ./samples { RunnyMinutes, Speed }

// Twirls an egg, stops it for `hold_ticks` and lets it be. Returns the start of each sentence.
fn stories(seconds_cooked: Int, hold_ticks: Int) -> List<Text> {
  require hold_ticks >= 1

  var piece = Piece(Egg.cooked_for(seconds_cooked), :board(:left))
  var told = List<Text>()
  for tick in 0..9000 {
    if tick == 10 { piece.take_hold(twirl) }
    if tick == 700 { piece.take_hold(Grip { ..touch, ticks_left: hold_ticks }) }
    piece.tick()
    start = story(piece).words().list()[..5].join(" ")
    if told.last() != start { told.push(start) }
  }

  told
}

test "a soft egg's story" {
  expect stories(360, hold_ticks: 30) == [
    "Flick it round, and watch",
    "The shell leads, and the",
    "The liquid is still catching",
    "The liquid has caught up.",
    "The shell is held still,",
    "It's off again! The liquid",
    "It crept on until its",
  ]
}

test "a hard egg's story" {
  expect stories(600, hold_ticks: 30) == [
    "Flick it round. With no",
    "It's set right through, so",
    "It turns as one solid",
    "Stopped for good. Stopping the",
  ]
}

test "an egg that's held until its liquid stops isn't said to creep" {
  expect stories(360, hold_ticks: 3000)[4..]
    == ["The shell is held still,", "Its liquid had too little"]
}

test "liquid that's still going the other way isn't said to have caught up" {
  var piece = Piece(Egg.cooked_for(360), :board(:left))
  piece.take_hold(twirl)
  piece.advance(400)
  piece.take_hold(Grip { spin: -turn_a_second, ticks_left: 72 })
  piece.advance(74)
  expect piece.egg.shell.spin() < 0 < piece.egg.liquid[0].spin()
  expect story(piece).starts_with("The liquid is still catching up")
}

type Flicks = List<(Speed, u8)> where it.size <= 4

test "the liquid is only said to have caught up while all of it goes the shell's way" (
  minutes: RunnyMinutes,
  flicks: Flicks,
) {
  var piece = Piece(Egg.cooked_for(60 * minutes), :board(:left))
  for (speed, pause) in flicks {
    piece.take_hold(Grip { spin: speed * turn_a_second, ticks_left: 72 })
    for _ in 0..72 + Int(pause) {
      piece.tick()
      if story(piece).starts_with("The liquid has caught up") {
        expect piece.egg.liquid.all(wheel => wheel.spin() * piece.egg.shell.spin() >= 0)
      }
    }
  }
}

type Away = basket | spring | carried
type Handling = twirl(Speed) | touch | take_off(Away, ticks: u8) | leave(ticks: u8)
type Handlings = List<Handling> where it.size <= 8

fn Away.place(self) -> Place {
  match self {
    :basket => :basket
    :spring => :spring
    :carried => :carried
  }
}

// Watches an egg from outside, as a player would, and checks what's said of it after each tick.
type Watcher { piece: Piece, has_seen_it_stopped: Bool = false }

fn Watcher.watch(edit self, ticks: Int) {
  for _ in 0..ticks {
    @piece.tick()
    is_turning = @piece.egg.shell.spin() != 0
    is_free = @piece.is_on_board() and @piece.grip is none
    if not is_free { @has_seen_it_stopped = not is_turning }

    told = story(@piece)
    credits_liquid =
      told.starts_with("Its liquid started it") or told.starts_with("It's off again!")
    expect credits_liquid == (is_free and is_turning and @has_seen_it_stopped)
  }
}

test "the liquid is said to have started an egg just when it has, however the egg was stopped" (
  minutes: RunnyMinutes,
  handlings: Handlings,
) {
  var watcher = Watcher { piece: Piece(Egg.cooked_for(60 * minutes), :board(:left)) }
  watcher.piece.take_hold(twirl)
  watcher.watch(200)
  for handling in handlings {
    match handling {
      :twirl(speed) => watcher.piece.take_hold(Grip { spin: speed * turn_a_second, ticks_left: 72 })
      :touch => watcher.piece.take_hold(touch)
      :take_off(away, ticks) => {
        watcher.piece.put(away.place())
        watcher.watch(ticks)
        watcher.piece.put(:board(:left))
        expect watcher.piece.creep() is none
      }
      :leave(ticks) => watcher.watch(ticks)
    }

    watcher.watch(1)
  }

  watcher.watch(100)
}

test "the count of set layers is told while an egg cooks" {
  expect story(Piece(Egg.cooked_for(150), :spring)).ends_with(": 3 of 10 layers so far.")
}
