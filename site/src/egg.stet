// One egg: how it cooks, and how its layers turn. The page's rules are the claims here.
import ./layers { inner_radius, layer_count, layers, ring_inertia, shell_radius }
import ./wheel { Way, Wheel, rub, turn_a_second }

// The spring's clock runs fast: a minute of cooking takes two seconds.
pub const ticks_a_cooked_second = 8

// The board takes this much momentum in each tick, and more for each unit of the shell's spin.
const dry_friction = 250_000_000
const sliding_friction = 125_000

pub type State = runny | set

// A runny layer is a wheel of its own in `liquid`, which goes from the center outward. A layer
// that sets leaves that list and becomes part of `shell`. So no layer can be half set, or be set
// inside a runny one, or be set and keep a spin of its own.
pub type Egg {
  pub readonly shell: Wheel,
  pub readonly liquid: List<Wheel>,
  pub readonly ticks_cooked: Int,
}
  claim @ticks_cooked >= 0 and @liquid.size <= layer_count
  // A layer is set just when it has had its time in the spring.
  claim every i in 0..layer_count {
    (@state(i) == :set) == (@ticks_cooked >= layers[i].sets_after * ticks_a_cooked_second)
  }
  // Setting moves weight from the liquid to the shell, and none is lost.
  claim @shell.inertia == ring_inertia(inner_radius(@liquid.size), shell_radius)
  claim every i, wheel in @liquid {
    wheel.inertia == ring_inertia(inner_radius(i), layers[i].radius)
  }
  // Whatever is done to an egg, a set layer never turns runny again.
  claim every method { @stays_set_since(old self) }

pub fn Egg.raw() -> Egg {
  claim result.liquid.size == layer_count and result.is_at_rest()

  Egg {
    shell: Wheel { inertia: ring_inertia(inner_radius(layer_count), shell_radius) },
    liquid: List.filled_by(layer_count, i => Wheel {
      inertia: ring_inertia(inner_radius(i), layers[i].radius),
    }),
    ticks_cooked: 0,
  }
}

pub fn Egg.cooked_for(seconds: Int) -> Egg {
  claim result.ticks_cooked == max(seconds, 0) * ticks_a_cooked_second

  var egg = Egg.raw()
  for _ in 0..seconds * ticks_a_cooked_second { egg.cook() }
  egg
}

pub fn Egg.state(self, layer: Int) -> State {
  if layer < @liquid.size { :runny } else { :set }
}

// The wheel that a layer turns with.
pub fn Egg.wheel(self, layer: Size) -> Wheel {
  if layer < @liquid.size { @liquid[layer] } else { @shell }
}

pub fn Egg.seconds_cooked(self) -> Int { @ticks_cooked / ticks_a_cooked_second }

pub spec fn Egg.stays_set_since(self, before: Egg) -> Bool {
  every i in 0..layer_count { before.state(i) == :runny or @state(i) == :set }
}

// All the spin in the liquid. Layers that turn opposite ways add up, and don't cancel.
pub spec fn Egg.held_in_liquid(self) -> Int { @liquid.sum(wheel => wheel.momentum.abs()) }

pub spec fn Egg.held(self) -> Int { @shell.momentum.abs() + @held_in_liquid() }

pub spec fn Egg.is_at_rest(self) -> Bool {
  @shell.momentum == 0 and every wheel in @liquid { wheel.momentum == 0 }
}

// The egg has lost all of its spin, and nothing else about it has changed.
pub spec fn Egg.is_stilled_from(self, before: Egg) -> Bool {
  @is_at_rest()
    and @ticks_cooked == before.ticks_cooked
    and @liquid.size == before.liquid.size
    and @shell.angle == before.shell.angle
    and every i, wheel in @liquid { wheel.angle == before.liquid[i].angle }
}

// Nothing in the egg turns against `way`.
pub spec fn Egg.only_turns(self, way: Way) -> Bool {
  way.of(@shell.momentum) >= 0 and every wheel in @liquid { way.of(wheel.momentum) >= 0 }
}

// The liquid next to the solid part is going fast enough to start a stopped shell. The two
// innermost layers are light, so they have to go faster.
pub spec fn Egg.is_urged(self, way: Way) -> Bool {
  enough = if @liquid.size > 2 { turn_a_second / 20 } else { turn_a_second / 2 }
  @liquid.last() is some(next) and way.of(next.spin()) >= enough
}

// Each runny layer has moved on by one tick of its own spin, whatever the shell did.
pub spec fn Egg.has_flowed_since(self, before: Egg) -> Bool {
  every i, wheel in @liquid { wheel.angle == before.wheel(i).angle + wheel.spin() }
}

// One tick in the spring. A layer that sets brings its spin to the shell.
pub fn Egg.cook(edit self) {
  claim @ticks_cooked == old @ticks_cooked + 1
  claim @held() <= old @held()

  // Cooking turns nothing, and leaves alone the layers that are still runny.
  claim @shell.angle == old @shell.angle and @liquid == (old @liquid)[..@liquid.size]

  @ticks_cooked += 1
  if @liquid.is_empty() { return }
  if @ticks_cooked < layers[@liquid.size - 1].sets_after * ticks_a_cooked_second { return }

  outermost = @liquid.remove(@liquid.size - 1)
  @shell.inertia += outermost.inertia
  @shell.momentum += outermost.momentum
}

// One tick in a hand that turns the shell at `spin`, or holds it still if that's 0. A hand can't
// reach the liquid, which only follows by rubbing.
pub fn Egg.drive(edit self, spin: Int) {
  claim @shell.spin() == spin and @shell.angle == old @shell.angle + spin
  claim @shell.momentum == spin * @shell.inertia
  claim @has_flowed_since(old self)
  claim @ticks_cooked == old @ticks_cooked
  claim if spin == 0 { @shell.momentum == 0 and @held() <= old @held_in_liquid() }

  // Holding the shell still turns no layer back.
  claim every way: Way {
    if spin == 0 and old @only_turns(way) { @only_turns(way) }
  }

  @shell.momentum = spin * @shell.inertia
  rub_layers(edit @shell, edit @liquid)
  @shell.momentum = spin * @shell.inertia
  turn_all(edit @shell, edit @liquid)
}

// Stops the shell and every runny layer at once, which no hand can do.
pub fn Egg.still(edit self) {
  claim @is_stilled_from(old self)

  @shell.momentum = 0
  for edit wheel in @liquid { wheel.momentum = 0 }
}

// One tick on the board, with no hand on the egg.
pub fn Egg.coast(edit self) {
  // No spin comes from nowhere.
  claim @held() <= old @held()

  // So all that a stopped shell gains, its liquid has lost.
  claim if old @shell.momentum == 0 {
    @shell.momentum.abs() <= old @held_in_liquid() - @held_in_liquid()
  }

  // And it does restart, the same way round, if the liquid next to it is going fast enough.
  claim every way: Way {
    if old (@shell.momentum == 0 and @is_urged(way)) { way.of(@shell.spin()) > 0 }
  }

  // An egg never turns back, unless some of its liquid is going the other way.
  claim every way: Way {
    if old @only_turns(way) { @only_turns(way) }
  }

  // The shell moves only by its own spin, and so does each runny layer.
  claim @shell.angle == old @shell.angle + @shell.spin()
  claim @has_flowed_since(old self)
  claim @ticks_cooked == old @ticks_cooked

  rub_layers(edit @shell, edit @liquid)
  @shell.brake(dry_friction + sliding_friction * @shell.spin().abs())
  turn_all(edit @shell, edit @liquid)
}

// The shell rubs on the outermost runny layer, that one on the next, and so on to the center.
fn rub_layers(edit shell: Wheel, edit liquid: [Wheel]) {
  if liquid.is_empty() { return }
  outermost = liquid.size - 1
  rub(edit liquid[outermost], edit shell, layers[outermost].stickiness)
  for i in reverse 0..outermost {
    rub(edit liquid[i], edit liquid[i + 1], layers[i].stickiness)
  }
}

fn turn_all(edit shell: Wheel, edit liquid: [Wheel]) {
  shell.turn()
  for edit wheel in liquid { wheel.turn() }
}
