import ./plain_egg { PlainEgg }
import ./samples { Speed }
import ./wheel { ticks_a_second, turns, turns_a_second }

fn twirled(seconds_cooked: Int, spin: Int = 4 * turn_a_second) -> Egg {
  var egg = Egg.cooked_for(seconds_cooked)
  for _ in 0..ticks_a_second / 2 { egg.drive(spin) }
  egg
}

fn leave(edit egg: Egg, seconds: Int) {
  for _ in 0..seconds * ticks_a_second { egg.coast() }
}

// Gives the egg a quick touch, and returns how many turns it goes on for afterward.
fn creep(take egg: Egg) -> F64 {
  for _ in 0..ticks_a_second / 8 { egg.drive(0) }
  stopped_at = egg.shell.angle
  leave(edit egg, 30)
  turns(egg.shell.angle - stopped_at)
}

test "layers set one at a time, from the outside in" {
  times = [0, 44, 45, 299, 300, 419, 420, 599, 600, 3600]
  expect times.map(time => Egg.cooked_for(time).liquid.size) == [10, 10, 9, 5, 4, 4, 3, 1, 0, 0]

  soft = Egg.cooked_for(360)
  expect (soft.state(3), soft.state(4)) == (State.runny, State.set)
}

test "in a raw egg that's just been twirled, each layer trails the one outside it" {
  egg = twirled(0)
  expect egg.liquid[9].spin() < egg.shell.spin()
  for i in 0..9 { expect 0 <= egg.liquid[i].spin() < egg.liquid[i + 1].spin() }
}

test "liquid drags, so a raw egg slows sooner than a hard one" {
  var raw = twirled(0), hard = twirled(600)
  leave(edit raw, 1)
  leave(edit hard, 1)

  // The board alone takes 0.3 of the spin in each second, and 4 / e^0.3 is 2.96.
  expect turns_a_second(hard.shell.spin()).is_near(2.96, 0.02)
  expect turns_a_second(raw.shell.spin()) < 2.2
}

test "a quick touch stops a hard egg for good" { expect creep(twirled(600)) == 0.0 }

test "the more of an egg is runny, the further it creeps" {
  var distances = List<F64>()
  for seconds in [600, 540, 480, 420, 300, 180, 0] {
    var egg = twirled(seconds)
    leave(edit egg, 1)
    distances.push(creep(egg))
  }

  for i in 1..distances.size { expect distances[i - 1] < distances[i] }
  expect distances[4] > 0.5
}

test "an egg that's twirled the other way creeps just as far the other way" {
  expect creep(twirled(360, spin: -4 * turn_a_second)) == -creep(twirled(360))
}

test "a long press stops even a raw egg" {
  var egg = twirled(0)
  for _ in 0..12 * ticks_a_second { egg.drive(0) }
  expect creep(egg) == 0.0
}

test "every egg comes to rest in the end" {
  var egg = twirled(each(0, 100, 300, 540, 600))
  leave(edit egg, 45)
  expect egg.shell.momentum == 0 and egg.liquid.all(wheel => wheel.spin() == 0)
}

test "a layer that sets while it's turning hands its spin to the shell" {
  var egg = twirled(599)
  before = egg.shell.momentum + egg.liquid[0].momentum
  for _ in 0..ticks_a_cooked_second { egg.cook() }
  expect egg.liquid.is_empty() and egg.shell.momentum == before
}

test "a runny layer falls behind a twirled shell, and runs on under a finger" {
  // This egg's one runny layer makes up a hundredth of the gap in each tick. So after 120 ticks
  // it has 1 - 0.99^120 of the shell's speed, which is 0.7006, and is 99 * 0.7006 / 60 turns
  // behind.
  var egg = twirled(540)
  expect turns(egg.shell.angle) == 2.0
  expect turns(egg.liquid[0].angle).is_near(2.0 - 1.156, 0.001)

  // In 30 more it covers 0.7006 * 99 * (1 - 0.99^30) / 60 of a turn.
  for _ in 0..30 { egg.drive(0) }
  expect turns(egg.shell.angle) == 2.0
  expect turns(egg.liquid[0].angle).is_near(2.0 - 1.156 + 0.301, 0.001)
}

type Minutes = Int where 0 <= it <= 11
type Step = drive(speed: Speed, ticks: u8) | coast(ticks: u8) | cook_a_minute
type Steps = List<Step> where it.size <= 12

test "every layer's speed and angle agree with a plain model's" (minutes: Minutes, steps: Steps) {
  var egg = Egg.cooked_for(60 * minutes), model = PlainEgg.cooked_for(60 * minutes)
  for step in steps {
    match step {
      :drive(speed, ticks) => {
        for _ in 0..ticks { egg.drive(speed * turn_a_second) }
        model.drive(F64(speed), ticks)
      }
      :coast(ticks) => {
        for _ in 0..ticks { egg.coast() }
        model.coast(ticks)
      }
      :cook_a_minute => {
        for _ in 0..60 * ticks_a_cooked_second { egg.cook() }
        model.cook(60)
      }
    }

    // The real egg rounds to whole numbers, which is all that these margins are for.
    expect egg.liquid.size == model.runny_count()
    for i, wheel in egg.liquid + [egg.shell] {
      expect turns_a_second(wheel.spin()).is_near(model.bodies[i].speed, 0.001)
      expect turns(wheel.angle).is_near(model.bodies[i].angle, 0.001)
    }
  }
}
