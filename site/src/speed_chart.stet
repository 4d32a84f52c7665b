// The chart of the chosen egg's last twirl.
import browser
import ./draw/chart
import ./draw/pen { Pen, animate }
import ./game
import ./secrets { is_secret }

pub view SpeedChart() {
  <figure>
    <figcaption>
      <span>"Turns a second since the twirl"</span>
      <span class="key key-shell">"shell"</span>
      if not is_secret(game.chosen) {
        <span class="key key-white">"runny white"</span>
        <span class="key key-yolk">"runny yolk"</span>
      }
      <span class="key key-touch">"touch"</span>
    </figcaption>
    <canvas
      id="chart"
      role="img"
      aria-label="A chart of each layer's speed"
      on.mount={await animate(element, chart.width, chart.height, plot)}
    ></canvas>
  </figure>
}

fn plot(pen: Pen) {
  samples = game.histories[game.chosen].chart(game.chosen_piece.egg)
  chart.draw_chart(pen, samples, shows_liquid: not is_secret(game.chosen))
}
