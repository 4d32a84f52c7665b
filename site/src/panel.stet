// The panel about the chosen egg.
import ./actions { Actions }
import ./anatomy { Anatomy }
import ./cast
import ./doneness { doneness }
import ./game
import ./speed_chart { SpeedChart }
import ./story { story }
import ./timer { Timer }
import ./words

live egg = game.chosen_piece.egg

pub view Panel() {
  <aside class="panel" aria-label="The chosen egg">
    <header>
      <hgroup>
        <h2>{game.name(game.chosen)}</h2>
        <p id="doneness">
          "{doneness(@egg).label} · cooked for {words.clock_time(@egg.seconds_cooked())}"
        </p>
      </hgroup>
      <Picker/>
    </header>
    <Timer seconds={@egg.seconds_cooked()} reached={doneness(@egg)}/>
    <Anatomy/>
    <p class="story" role="status">{story(game.chosen_piece)}</p>
    <SpeedChart/>
    <Actions/>
  </aside>
}

view Picker() {
  <div class="picker" role="group" aria-label="Choose an egg">
    for nest in 0..game.kitchen.pieces.size {
      <button
        class="plain"
        aria-label="Choose {game.name(nest)}"
        aria-pressed={nest == game.chosen}
        style.background-color={cast.shell_color(nest)}
        on.click={game.choose(nest)}
      >
        {nest + 1}
      </button>
    }
  </div>
}
