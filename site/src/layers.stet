// What every egg is made of. Layers are numbered from the center, which is 0, out to the shell.

pub const layer_count = 10

// The shell's outer radius. Each layer's radius is a share of this.
pub const shell_radius = 100

pub type Part = yolk | white

// How much of the difference in speed between two neighbors is rubbed away in a tick, in
// thousandths. Above a half, the slower one could overtake the one that's dragging it.
pub type Stickiness = Int where 1 <= it <= 500

pub data Layer {
  part: Part,
  radius: Int,
  // The layer sets once its egg has spent this many seconds in the spring.
  sets_after: Int,
  // How it clings, while it's runny, to whatever lies just outside it.
  stickiness: Stickiness,
}

// The times are about a kitchen's. The stickiness is tuned by eye, so that the liquid takes about
// a second to catch up, which outlasts a quick touch.
pub const layers: [Layer; 10] = [
  Layer { part: :yolk, radius: 32, sets_after: 600, stickiness: 10 },
  Layer { part: :yolk, radius: 43, sets_after: 540, stickiness: 18 },
  Layer { part: :yolk, radius: 52, sets_after: 480, stickiness: 24 },
  Layer { part: :yolk, radius: 60, sets_after: 420, stickiness: 30 },
  Layer { part: :white, radius: 66, sets_after: 300, stickiness: 110 },
  Layer { part: :white, radius: 72, sets_after: 240, stickiness: 120 },
  Layer { part: :white, radius: 78, sets_after: 180, stickiness: 130 },
  Layer { part: :white, radius: 84, sets_after: 135, stickiness: 140 },
  Layer { part: :white, radius: 90, sets_after: 90, stickiness: 150 },
  Layer { part: :white, radius: 96, sets_after: 45, stickiness: 220 },
]

// Each layer lies outside the one before it, and the heat reaches it sooner.
claim every i in 1..layer_count {
  layers[i - 1].radius < layers[i].radius < shell_radius
    and layers[i - 1].sets_after > layers[i].sets_after
}

pub fn inner_radius(layer: Size) -> Int {
  if layer == 0 { 0 } else { layers[layer - 1].radius }
}

// How hard a flat ring is to turn. It goes by the fourth power of the radius, so the outer layers
// hold most of an egg's spin.
pub fn ring_inertia(inner: Int, outer: Int) -> Int {
  outer * outer * outer * outer - inner * inner * inner * inner
}

expect ring_inertia(0, shell_radius) == 100_000_000
expect ring_inertia(50, shell_radius) == 93_750_000
