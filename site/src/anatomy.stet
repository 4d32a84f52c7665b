// The cutaway of the chosen egg, and the list of its layers.
import browser
import ./cast
import ./cutaway { rings }
import ./doneness { doneness }
import ./draw/inside { draw_inside }
import ./draw/pen { Pen, animate }
import ./game
import ./layout { Pose }
import ./point { Point }
import ./wheel { turns_a_second }
import ./words

const cutaway_size = 300.0
const cutaway_pose = Pose { center: Point { x: 150.0, y: 150.0 }, radius: 106.0 }

// A layer's bar is full at this many turns a second.
const full_bar = 4.0

live egg = game.chosen_piece.egg

pub view Anatomy() {
  <div class="anatomy">
    <canvas
      id="cutaway"
      role="img"
      aria-label="A cutaway of the egg. {doneness(@egg).inside}"
      on.mount={await animate(element, cutaway_size, cutaway_size, draw_cutaway)}
    ></canvas>
    <LayerList/>
  </div>
}

view LayerList() {
  <div class="layers">
    <p class="heading"><span>"Layer"</span><span>"Turns a second"</span></p>
    <ol aria-label="Layers, from the outside in">
      <LayerRow label="shell" color={cast.shell_color(game.chosen)} spin={@egg.shell.spin()}/>
      for i, ring in rings(@egg).reversed() key i {
        <LayerRow
          label="{ring.state.name} {ring.part.name}"
          color={cutaway.color(ring.part, ring.state)}
          spin={ring.spin}
        />
      }
    </ol>
  </div>
}

view LayerRow(label: Str, color: Literal, spin: Int) {
  live percent = min(100.0, 100.0 * turns_a_second(spin).abs() / full_bar)

  <li>
    <span class="name">"{label} "</span>
    <span class="bar"><span style.width="{@percent}%" style.background-color={color}></span></span>
    <span class="speed">{words.speed(spin)}</span>
  </li>
}

fn draw_cutaway(pen: Pen) {
  draw_inside(pen, @egg, cutaway_pose, cast.shell_color(game.chosen))
}
