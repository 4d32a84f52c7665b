// Breakfast's dishes, and how the round stands.
import browser
import page
import ./breakfast { Serving }
import ./cut_egg { CutEgg }
import ./dish { Dish }
import ./doneness { doneness }
import ./draw/dishes { draw_dish }
import ./draw/pen { paint }
import ./game
import ./names { name_of }
import ./orders
import ./words

live round = orders.round

pub view Tray() {
  live wins = @round.wins_in_a_row().with_noun("win", "wins")

  <section class="tray" aria-label="Dishes">
    <header>
      <p id="standing" role="status" class={@round.outcome().name}>{standing()}</p>
      <p id="wins">"{@wins} in a row · best {orders.best_streak.value}"</p>
    </header>
    <ol>
      for i, dish in @round.deal.dishes key i { <Order position={i} dish={dish}/> }
    </ol>
    <footer class="compact-buttons">
      if @round.servings.last() is some(serving) { <CutEgg nest={serving.nest} egg={serving.egg}/> }
      <p id="served" role="status">
        if @round.servings.last() is some(serving) {
          {report(serving)}
        } else {
          "Each egg has had a secret time. "
          "Test it, cook it longer if it needs that, and drag it to a dish."
        }
      </p>
      if @round.outcome() != :playing {
        <button class="primary" on.click={orders.next_round()}>"Next breakfast"</button>
      }
    </footer>
  </section>
}

fn standing() -> Text {
  (eggs, open) = (@round.eggs_left(), @round.open_count())
  match @round.outcome() {
    :playing => "{eggs.with_noun("egg", "eggs")} for {open.with_noun("dish", "dishes")}"
    :won => "You win!"
    :lost => "You lose: too few eggs."
  }
}

fn report(serving: Serving) -> Text {
  dish = @round.deal.dishes[serving.dish].label.lower_ascii()
  time = words.clock_time(serving.egg.seconds_cooked())
  found = "{name_of(serving.nest)} was {doneness(serving.egg).name}, cooked for {time}."
  "{serving.verdict.label} for the {dish}. {found}"
}

view Order(position: Size, dish: Dish) {
  live latest = @round.latest_at(position)
  live verdict = @latest?.verdict

  <li
    id="dish-{position + 1}"
    class.filled={@verdict == :right}
    class.aimed={orders.is_aimed_at(position)}
  >
    <kbd aria-hidden="true">"{position + 1}"</kbd>
    <canvas
      key={(dish, @latest?.nest)}
      aria-hidden="true"
      on.mount={
        await paint(element, dishes.size, dishes.size, pen => draw_dish(pen, dish, @latest))
      }
    ></canvas>
    <b>{dish.label}</b>
    <span class="wants">" {dish.wants.name} egg "</span>
    <span class="outcome">{@verdict?.label else ""}</span>
    if @verdict != :right {
      // The second half of a double click on Next breakfast could land here.
      <button
        class="small"
        aria-label="Serve {name_of(game.chosen)} to {words.dish_name(position, dish)}"
        disabled={not @round.can_serve(game.chosen, position)}
        on.click={if event.click_count <= 1 { orders.serve(game.chosen, position) }}
      >
        "Serve"
      </button>
    }
  </li>
}

pub fn dish_under(event: PointerEvent) -> Size? {
  if not game.has(:dishes) { return none }
  for position in 0..@round.deal.dishes.size {
    box = page.rect("#dish-{position + 1}") else continue
    (across, down) = (event.client_x - box.x, event.client_y - box.y)
    if 0.0 <= across < box.width and 0.0 <= down < box.height { return position }
  }

  none
}
