// A plain model of an egg, for tests to take their expected answers from. It works in floats, and
// shares only the table of layers with the real one, so a slip in that can't hide in both.
import ./layers { layers }

const tick_seconds = 1.0 / 240.0

// A speed is in turns a second, and an angle in turns. A solid egg weighs 1.
pub data Body { weight: F64, speed: F64 = 0.0, angle: F64 = 0.0 }

// The bodies go from the center outward: each runny layer, and then the shell.
pub type PlainEgg { pub readonly bodies: List<Body>, seconds_cooked: Int = 0 }

fn disc_weight(radius: Int) -> F64 { (F64(radius) / 100.0).pow(4.0) }

pub fn PlainEgg.cooked_for(seconds: Int) -> PlainEgg {
  var bodies = List<Body>(), inside = 0
  for radius in layers.map(layer => layer.radius) + [100] {
    bodies.push(Body { weight: disc_weight(radius) - disc_weight(inside) })
    inside = radius
  }

  var egg = PlainEgg { bodies }
  egg.cook(seconds)
  egg
}

pub fn PlainEgg.runny_count(self) -> Int { @bodies.size - 1 }

pub fn PlainEgg.shell(self) -> Body { @bodies[@runny_count()] }

pub fn PlainEgg.layer(self, layer: Size) -> Body { @bodies[min(layer, @runny_count())] }

pub fn PlainEgg.cook(edit self, seconds: Int) {
  @seconds_cooked += seconds
  while @runny_count() > layers.count(layer => layer.sets_after > @seconds_cooked) {
    ring = @bodies.remove(@runny_count() - 1)
    edit shell = @bodies[@runny_count()]
    weight = shell.weight + ring.weight
    shell.speed = (shell.speed * shell.weight + ring.speed * ring.weight) / weight
    shell.weight = weight
  }
}

pub fn PlainEgg.still(edit self) {
  for edit body in @bodies { body.speed = 0.0 }
}

// A hand turns the shell at `speed`, or holds it still.
pub fn PlainEgg.drive(edit self, speed: F64, ticks: Int) {
  for _ in 0..ticks {
    @bodies[@runny_count()].speed = speed
    @rub()
    @bodies[@runny_count()].speed = speed
    @turn()
  }
}

// In each second, the board slows a solid egg by 0.3 of its speed, and by 0.006 besides.
pub fn PlainEgg.coast(edit self, ticks: Int) {
  for _ in 0..ticks {
    @rub()
    edit shell = @bodies[@runny_count()]
    loss = (0.3 * shell.speed.abs() + 0.006) * tick_seconds / shell.weight
    shell.speed -= shell.speed.clamp(-loss, loss)
    @turn()
  }
}

fn PlainEgg.rub(edit self) {
  for i in reverse 0..@runny_count() {
    drag = min(@bodies[i].weight, @bodies[i + 1].weight) * F64(layers[i].stickiness) / 1000.0
    handed = (@bodies[i].speed - @bodies[i + 1].speed) * drag
    @bodies[i].speed -= handed / @bodies[i].weight
    @bodies[i + 1].speed += handed / @bodies[i + 1].weight
  }
}

fn PlainEgg.turn(edit self) {
  for edit body in @bodies { body.angle += body.speed * tick_seconds }
}
