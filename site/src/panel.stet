// The panel about the chosen egg.
import browser
import icons { Icon }
import widgets/toasts
import ./cast
import ./cutaway { rings }
import ./doneness { doneness, taste }
import ./draw/chart
import ./draw/inside { draw_inside }
import ./draw/pen { prepare }
import ./game
import ./layout { Pose }
import ./piece { touch, twirl }
import ./point { Point }
import ./story { story }
import ./timer { Timer }
import ./wheel { turns_a_second }
import ./words

const cutaway_size = 300.0
const cutaway_pose = Pose { center: Point { x: 150.0, y: 150.0 }, radius: 106.0 }

// A layer's bar is full at this many turns a second.
const full_bar = 4.0

live egg = game.chosen_piece.egg

pub view Panel() {
  <aside class="panel" aria-label="The chosen egg">
    <header>
      <hgroup>
        <h2>{game.name(game.chosen)}</h2>
        <p id="doneness">
          "{doneness(@egg).label} · cooked for {words.clock_time(@egg.seconds_cooked())}"
        </p>
      </hgroup>
      <Picker/>
    </header>
    <Timer seconds={@egg.seconds_cooked()} reached={doneness(@egg)}/>
    <div class="anatomy">
      <canvas
        id="cutaway"
        role="img"
        aria-label="A cutaway of the egg. {doneness(@egg).inside}"
        on.mount={await animate(element)}
      ></canvas>
      <LayerList/>
    </div>
    <p class="story" role="status">{story(game.chosen_piece)}</p>
    <Chart/>
    <Actions/>
  </aside>
}

// One button both lowers and lifts the egg, so that it's still under the pointer or has the focus
// when the moment comes.
view Actions() {
  live is_bathing = game.chosen_piece.place == :spring
  live is_on_board = game.chosen_piece.is_on_board()

  <div class="actions">
    <button class="dip" class.primary={@is_bathing} on.click={game.dip_or_lift(game.chosen)}>
      if @is_bathing {
        <Icon name={icons.arrow_up_from_line}/>"Lift out"
      } else {
        <Icon name={icons.arrow_down_to_line}/>"Into the spring"
      }
    </button>
    if game.chosen_piece.place == :basket {
      <button on.click={game.move_to_board(game.chosen)}>"Onto the board"</button>
    } else {
      <button disabled={not @is_on_board} on.click={game.grip_chosen(twirl)}>"Twirl"</button>
      <button disabled={not @is_on_board} on.click={game.grip_chosen(touch)}>"Touch"</button>
    }
    // The second half of a double click would eat the fresh egg too.
    <button class="ghost end" on.click={if event.click_count <= 1 { eat() }}>
      <Icon name={icons.utensils}/>"Eat it"
    </button>
  </div>
}

fn eat() {
  toasts.show(
    "You ate {game.name(game.chosen)}. {taste(doneness(@egg))} There's a fresh egg in the basket."
  )
  game.eat(game.chosen)
}

view Picker() {
  <div class="picker" role="group" aria-label="Choose an egg">
    for nest in 0..game.kitchen.pieces.size {
      <button
        class="plain"
        aria-label="Choose {game.name(nest)}"
        aria-pressed={nest == game.chosen}
        style.background-color={cast.shell_color(nest)}
        on.click={game.choose(nest)}
      >
        {nest + 1}
      </button>
    }
  </div>
}

view LayerList() {
  <div class="layers">
    <p class="heading"><span>"Layer"</span><span>"Turns a second"</span></p>
    <ol aria-label="Layers, from the outside in">
      <LayerRow label="shell" color={cast.shell_color(game.chosen)} spin={@egg.shell.spin()}/>
      for i, ring in rings(@egg).reversed() key i {
        <LayerRow
          label="{ring.state.name} {ring.part.name}"
          color={cutaway.color(ring.part, ring.state)}
          spin={ring.spin}
        />
      }
    </ol>
  </div>
}

view LayerRow(label: Str, color: Literal, spin: Int) {
  live percent = min(100.0, 100.0 * turns_a_second(spin).abs() / full_bar)

  <li>
    <span class="name">"{label} "</span>
    <span class="bar"><span style.width="{@percent}%" style.background-color={color}></span></span>
    <span class="speed">{words.speed(spin)}</span>
  </li>
}

fn animate(canvas: HTMLCanvasElement) {
  pen = prepare(canvas, cutaway_size, cutaway_size) else return
  loop {
    pen.clear_rect(0, 0, cutaway_size, cutaway_size)
    draw_inside(pen, @egg, cutaway_pose, cast.shell_color(game.chosen))
    _ = await Window.next_frame()
  }
}

view Chart() {
  <figure>
    <figcaption>
      <span>"Speed since the last twirl"</span>
      <span class="key key-shell">"shell"</span>
      <span class="key key-white">"runny white"</span>
      <span class="key key-yolk">"runny yolk"</span>
      <span class="key key-touch">"touch"</span>
    </figcaption>
    <canvas
      id="chart"
      role="img"
      aria-label="A chart of each layer's speed"
      on.mount={await plot(element)}
    ></canvas>
  </figure>
}

fn plot(canvas: HTMLCanvasElement) {
  pen = prepare(canvas, chart.width, chart.height) else return
  loop {
    chart.draw_chart(pen, game.histories[game.chosen].samples)
    _ = await Window.next_frame()
  }
}
