// The panel about the chosen egg.
import ./actions { Actions }
import ./anatomy { Anatomy }
import ./cast
import ./doneness { clue, doneness }
import ./game
import ./mystery
import ./readings { Readings }
import ./speed_chart { SpeedChart }
import ./story { story }
import ./timer { Timer }
import ./words

live egg = game.chosen_piece.egg

live summary = if mystery.is_secret {
  "Only the cook knows what's inside."
} else {
  "{doneness(@egg).label} · cooked for {words.clock_time(@egg.seconds_cooked())}"
}

pub view Panel() {
  <aside class="panel" aria-label="The chosen egg">
    <header>
      <hgroup>
        <h2>{game.name(game.chosen)}</h2>
        <p id="doneness">{@summary}</p>
      </hgroup>
      <Picker/>
    </header>
    if mystery.is_secret {
      <Clues/>
    } else {
      <Timer seconds={@egg.seconds_cooked()} reached={doneness(@egg)}/>
      <Anatomy/>
      <p class="story" role="status">{story(game.chosen_piece)}</p>
    }
    <SpeedChart/>
    <Actions/>
    if not game.is_mystery { <Readings/> }
  </aside>
}

view Clues() {
  <div class="clues">
    <h3>"How a cook tells"</h3>
    <dl>
      for kind in mystery.round.choices {
        <dt>{kind.label}</dt>
        <dd>{clue(kind)}</dd>
      }
    </dl>
  </div>
}

view Picker() {
  <div class="picker" role="group" aria-label="Choose an egg">
    for nest in 0..game.kitchen.pieces.size {
      <button
        class="plain"
        aria-label="Choose {game.name(nest)}"
        aria-pressed={nest == game.chosen}
        style.background-color={cast.shell_color(nest)}
        on.click={game.choose(nest)}
      >
        {initial(nest)}
      </button>
    }
  </div>
}

fn initial(nest: Size) -> Text {
  if game.is_mystery { cast.letter(nest) } else { game.name(nest).first_bytes(1) }
}
