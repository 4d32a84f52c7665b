// Breakfast's dishes, and how the round stands.
import ./breakfast { Serving }
import ./dish { Dish }
import ./doneness { doneness }
import ./game
import ./orders
import ./words

live round = orders.round

pub view Tray() {
  live wins = @round.wins_in_a_row().with_noun("win", "wins")

  <section class="tray" aria-label="Dishes">
    <header>
      <p id="standing" role="status" class={@round.outcome().name}>{standing()}</p>
      <p id="wins">"{@wins} in a row · best {orders.best_streak.value}"</p>
    </header>
    <ol>
      for i, dish in @round.deal.dishes key i { <Order position={i} dish={dish}/> }
    </ol>
    <footer>
      <p id="served" role="status">
        if @round.servings.last() is some(serving) {
          {report(serving)}
        } else {
          "Test an egg, cook it longer if it needs that, and drag it to a dish."
        }
      </p>
      if @round.outcome() != :playing {
        <button class="primary" on.click={orders.next_round()}>"Next breakfast"</button>
      }
    </footer>
  </section>
}

fn standing() -> Text {
  (eggs, dishes) = (@round.eggs_left(), @round.open_count())
  match @round.outcome() {
    :playing => "{eggs.with_noun("egg", "eggs")} for {dishes.with_noun("dish", "dishes")}"
    :won => "You win!"
    :lost => "You lose: too few eggs."
  }
}

fn report(serving: Serving) -> Text {
  dish = @round.deal.dishes[serving.dish].label.lower_ascii()
  time = words.clock_time(serving.egg.seconds_cooked())
  found = "{game.name(serving.nest)} was {doneness(serving.egg).name}, cooked for {time}."
  "{serving.verdict.label} for the {dish}. {found}"
}

view Order(position: Size, dish: Dish) {
  live verdict = @round.latest_at(position)?.verdict

  <li id="dish-{position + 1}" class.filled={@verdict == :right}>
    <kbd aria-hidden="true">"{position + 1}"</kbd>
    <b>{dish.label}</b>
    <span class="wants">" {dish.wants.name} egg "</span>
    <span class="outcome">{@verdict?.label else ""}</span>
    // The second half of a double click on Next breakfast could land here.
    <button
      class="small"
      aria-label="Serve {game.name(game.chosen)} to {words.dish_name(position, dish)}"
      disabled={not @round.can_serve(game.chosen, position)}
      on.click={if event.click_count <= 1 { orders.serve(game.chosen, position) }}
    >
      if @verdict == :right { "Filled" } else { "Serve" }
    </button>
  </li>
}
