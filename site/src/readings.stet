// Every egg's latest reading, side by side, and what to make of one.
import ./cast
import ./cut_egg { CutEgg }
import ./doneness { doneness }
import ./game
import ./gauge { spans }
import ./names { name_of }
import ./orders
import ./piece { Piece, test_length }
import ./secrets { is_secret }
import ./words

pub view Readings() {
  <ul
    class="readings"
    class.slim={not game.has(:dishes)}
    aria-label="Test readings"
    aria-live="polite"
  >
    for nest, piece in game.kitchen.pieces key nest { <Reading nest={nest} piece={piece}/> }
  </ul>
}

view Reading(nest: Size, piece: Piece) {
  live percent = 100 * (piece.ticks_tested() else 0) / test_length

  <li aria-atomic="true">
    <span class="who" style.color={cast.shell_color(nest)}>"{name_of(nest)} "</span>
    if orders.round.serving_of(nest) is some(serving) and piece.place == :served {
      <span class="verdict" class.missed={serving.verdict != :right}>{serving.verdict.label}</span>
    } else {
      <span class="reading">
        if piece.reading is some(degrees) { "{degrees}°" } else { "–" }
      </span>
    }
    if game.has(:dishes) and not is_secret(nest) {
      <CutEgg nest={nest} egg={piece.egg}/>
      // A leftover egg may still be cooking, and its clock mustn't be read out at every second.
      <span class="found" aria-live="off">
        " {doneness(piece.egg).name} " <span>{secrets.clock_time(nest)}</span>
      </span>
    }
    if piece.ticks_tested() is not none {
      <span class="testing" style.width="{@percent}%"><span class="sr-only">" testing"</span></span>
    }
  </li>
}

pub view ReadingGuide() {
  <section class="guide">
    <h3>"What an egg reads when it's tested from rest"</h3>
    <dl>
      for span in spans key span.stage {
        <div>
          <dt>{span.stage.label}</dt>
          <dd class="span">
            "{span.least}°"
            if span.most > span.least { " to {span.most}°" }
          </dd>
          <dd class="from">"from {words.clock_time(span.stage.starts_at)}"</dd>
        </div>
      }
    </dl>
  </section>
}
