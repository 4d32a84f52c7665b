// What the cutaway shows. The picture and the list beside it are both drawn from these rings.
import ./egg { Egg, State }
import ./layers { Part, inner_radius, layer_count, layers }

pub data Ring { part: Part, state: State, inner: Int, outer: Int, angle: Int, spin: Int }

// The rings go from the center outward.
pub fn rings(egg: Egg) -> List<Ring> {
  // There's one for each layer that's simulated, and they leave no gap and don't overlap.
  claim result.size == layer_count and result[0].inner == 0
  claim every i in 1..layer_count { result[i].inner == result[i - 1].outer }
  claim every i, ring in result {
    ring.part == layers[i].part and ring.outer == layers[i].radius
  }

  // Each wheel of liquid is shown as runny, and turning just as it does.
  claim every i, wheel in egg.liquid {
    result[i].state == :runny and result[i].angle == wheel.angle and result[i].spin == wheel.spin()
  }

  // The others are shown as set, and turning with the shell.
  claim every ring in result[egg.liquid.size..] {
    ring.state == :set and ring.angle == egg.shell.angle and ring.spin == egg.shell.spin()
  }

  List.filled_by(layer_count, i => ring(egg, i))
}

fn ring(egg: Egg, layer: Size) -> Ring {
  wheel = egg.wheel(layer)
  Ring {
    part: layers[layer].part,
    state: egg.state(layer),
    inner: inner_radius(layer),
    outer: layers[layer].radius,
    angle: wheel.angle,
    spin: wheel.spin(),
  }
}

// What's set is pale and chalky, and what's runny is deep.
pub table color(part: Part, state: State) -> Literal {
  :white | :runny => "#3f8fb0"
  :white | :set   => "#faf6ec"
  :yolk  | :runny => "#f2800d"
  :yolk  | :set   => "#f7dc82"
}
