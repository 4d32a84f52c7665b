// The card on which the player says what each mystery egg is.
import ./doneness { doneness }
import ./game
import ./mystery
import ./names { name_of }
import ./quiz { egg_count }

live round = mystery.round

pub view Guesses() {
  <section class="guesses" aria-label="Your guesses">
    <header>
      <h2>"Which egg is which?"</h2>
      <p id="streak">"Streak {@round.streak} · best {mystery.best_streak.value}"</p>
    </header>
    <div class="eggs">
      for egg in 0..egg_count { <Guess egg={egg}/> }
    </div>
    <footer>
      <p id="verdict" role="status">{verdict()}</p>
      // The second half of a double click would clear the answers away unseen.
      <button
        class="primary"
        disabled={not @round.is_complete()}
        on.click={if event.click_count <= 1 { go_on() }}
      >
        if @round.is_revealed { "Three more eggs" } else { "Cut them open" }
      </button>
    </footer>
  </section>
}

fn go_on() {
  if @round.is_revealed { mystery.next_round() } else { mystery.cut_open() }
}

fn verdict() -> Text {
  if @round.is_revealed {
    right = @round.right_count()
    if right == egg_count { return "All three right. You have a cook's touch!" }
    return "{right} of {egg_count} right. Spin them again now, and see what you missed."
  }

  if @round.streak == 0 {
    "The cook has mixed up a raw, a soft and a hard egg. Spin them to find out."
  } else {
    "Now there may be jammy eggs too, and two may be alike."
  }
}

view Guess(egg: Size) {
  <fieldset disabled={@round.is_revealed}>
    <legend>{name_of(egg)}</legend>
    <div class="choices">
      for kind in @round.choices {
        <label>
          <input
            type="radio"
            name="egg-{egg}"
            aria-label="{name_of(egg)} is {kind.name}"
            checked={@round.guesses[egg] == kind}
            on.change={mystery.guess(egg, kind)}
          />
          {kind.label}
        </label>
      }
    </div>
    <p class="answer" class.wrong={@round.is_revealed and not @round.is_right(egg)}>
      if @round.is_revealed {
        "{if @round.is_right(egg) { "✓ Yes" } else { "✗ No" }}, it's {doneness(@round.eggs[egg]).name}."
      }
    </p>
  </fieldset>
}
