// The panel about the chosen egg.
import ./actions { Actions }
import ./anatomy { Anatomy }
import ./cast
import ./doneness { clue, doneness }
import ./game
import ./mode { Mode }
import ./mystery
import ./names { initial_of, name_of }
import ./readings { ReadingGuide, Readings }
import ./secrets
import ./speed_chart { SpeedChart }
import ./story { story }
import ./timer { TimePicker, Timer }
import ./words

type Part = details | chart | actions | readings | guide

// From the top down. In Breakfast the buttons come first, to be near the scene and the dishes.
table parts_in(mode: Mode) -> List<Part> {
  :cook      => [:details, :chart, :actions, :readings]
  :mystery   => [:details, :chart, :actions]
  :breakfast => [:actions, :readings, :guide, :details, :chart]
}

live egg = game.chosen_piece.egg
live is_secret = secrets.is_secret(game.chosen)

live summary = if not @is_secret {
  "{doneness(@egg).label} · cooked for {words.clock_time(@egg.seconds_cooked())}"
} else if game.has(:guesses) {
  "Only the cook knows what's inside."
} else {
  "Cooked for a secret time {secrets.clock_time(game.chosen)}"
}

pub view Panel() {
  <aside class="panel" class.under-tray={game.has(:dishes)} aria-label="The chosen egg">
    <header>
      <hgroup>
        <h2>{name_of(game.chosen)}</h2>
        <p id="doneness">{@summary}</p>
      </hgroup>
      <Picker/>
    </header>
    for part in parts_in(game.mode) {
      match part {
        :details => <Details/>
        :chart => if game.chosen_piece.place != :served { <SpeedChart/> }
        :actions => <Actions/>
        // Each game gets a new list, or a screen reader would read out the change of eggs.
        :readings => <Readings key={game.mode}/>
        :guide => <ReadingGuide/>
      }
    }
  </aside>
}

view Details() {
  if not @is_secret {
    if game.has(:picking_times) { <TimePicker/> } else { <Timer seconds={@egg.seconds_cooked()}/> }
    <Anatomy/>
    <p class="story" role="status">{story(game.chosen_piece)}</p>
  } else if game.has(:guesses) {
    <Clues/>
  }
}

view Clues() {
  <div class="clues">
    <h3>"How a cook tells"</h3>
    <dl>
      for kind in mystery.round.choices {
        <dt>{kind.label}</dt>
        <dd>{clue(kind)}</dd>
      }
    </dl>
  </div>
}

view Picker() {
  <div class="picker" role="group" aria-label="Choose an egg">
    for nest in 0..game.kitchen.pieces.size {
      <button
        class="plain"
        aria-label="Choose {name_of(nest)}"
        aria-pressed={nest == game.chosen}
        style.background-color={cast.shell_color(nest)}
        on.click={game.choose(nest)}
      >
        {initial_of(nest)}
      </button>
    }
  </div>
}
