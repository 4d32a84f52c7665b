// The panel about the chosen egg.
import ./actions { Actions }
import ./anatomy { Anatomy }
import ./cast
import ./doneness { clue, doneness }
import ./game
import ./mystery
import ./readings { ReadingGuide, Readings }
import ./secrets
import ./speed_chart { SpeedChart }
import ./story { story }
import ./timer { TimePicker, Timer }
import ./words

live egg = game.chosen_piece.egg
live is_secret = secrets.is_secret(game.chosen)

live summary = if not @is_secret {
  "{doneness(@egg).label} · cooked for {words.clock_time(@egg.seconds_cooked())}"
} else if game.is_mystery {
  "Only the cook knows what's inside."
} else {
  "Cooked for a secret time {secrets.clock_time(game.chosen)}"
}

pub view Panel() {
  <aside class="panel" class.under-tray={game.mode == :breakfast} aria-label="The chosen egg">
    <header>
      <hgroup>
        <h2>{game.name(game.chosen)}</h2>
        <p id="doneness">{@summary}</p>
      </hgroup>
      <Picker/>
    </header>
    // In Breakfast the buttons come first, to be near the scene and the dishes.
    if game.mode == :breakfast {
      <Actions/>
      <Readings/>
      <ReadingGuide/>
    }
    if not @is_secret {
      if game.mode == :cook { <TimePicker/> } else { <Timer seconds={@egg.seconds_cooked()}/> }
      <Anatomy/>
      <p class="story" role="status">{story(game.chosen_piece)}</p>
    } else if game.is_mystery {
      <Clues/>
    }
    if game.chosen_piece.place != :served { <SpeedChart/> }
    if game.mode != :breakfast { <Actions/> }
    if game.mode == :cook { <Readings/> }
  </aside>
}

view Clues() {
  <div class="clues">
    <h3>"How a cook tells"</h3>
    <dl>
      for kind in mystery.round.choices {
        <dt>{kind.label}</dt>
        <dd>{clue(kind)}</dd>
      }
    </dl>
  </div>
}

view Picker() {
  <div class="picker" role="group" aria-label="Choose an egg">
    for nest in 0..game.kitchen.pieces.size {
      <button
        class="plain"
        aria-label="Choose {game.name(nest)}"
        aria-pressed={nest == game.chosen}
        style.background-color={cast.shell_color(nest)}
        on.click={game.choose(nest)}
      >
        {initial(nest)}
      </button>
    }
  </div>
}

fn initial(nest: Size) -> Text {
  if game.is_mystery { cast.letter(nest) } else { game.name(nest).first_bytes(1) }
}
