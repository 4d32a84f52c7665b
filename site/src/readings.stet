// Every egg's latest reading, side by side, and what to make of one.
import browser
import ./cast
import ./egg { Egg }
import ./game
import ./doneness { doneness }
import ./draw/inside { draw_inside }
import ./draw/pen { prepare }
import ./gauge { spans }
import ./layout { Pose }
import ./orders
import ./piece { Piece, test_length }
import ./point { Point }
import ./secrets { is_secret }
import ./words

pub view Readings() {
  <ul class="readings" aria-label="Test readings" aria-live="polite">
    for nest, piece in game.kitchen.pieces key nest { <Reading nest={nest} piece={piece}/> }
  </ul>
}

view Reading(nest: Size, piece: Piece) {
  live percent = 100 * (piece.ticks_tested else 0) / test_length

  <li aria-atomic="true">
    <span class="who" style.color={cast.shell_color(nest)}>"{game.name(nest)} "</span>
    if orders.round.serving_of(nest) is some(serving) and piece.place == :served {
      <span class="verdict" class.missed={serving.verdict != :right}>{serving.verdict.label}</span>
    } else {
      <span class="reading">if piece.reading is some(degrees) { "{degrees}°" } else { "–" }</span>
    }
    if game.mode == :breakfast and not is_secret(nest) { <CutOpen nest={nest} egg={piece.egg}/> }
    if piece.ticks_tested is not none {
      <span class="testing" style.width="{@percent}%"><span class="sr-only">" testing"</span></span>
    }
  </li>
}

view CutOpen(nest: Size, egg: Egg) {
  <canvas key={egg.liquid.size} aria-hidden="true" on.mount={paint(element, nest, egg)}></canvas>
  <span class="found">" {doneness(egg).name} " <span>{secrets.clock_time(nest)}</span></span>
}

fn paint(canvas: HTMLCanvasElement, nest: Size, egg: Egg) {
  pen = prepare(canvas, 60.0, 60.0) else return
  pose = Pose { center: Point { x: 30.0, y: 30.0 }, radius: 21.0 }
  draw_inside(pen, egg, pose, cast.shell_color(nest))
}

pub view ReadingGuide() {
  <section class="guide">
    <h3>"What an egg reads when it's tested from rest"</h3>
    <dl>
      for span in spans key span.stage {
        <div>
          <dt>{span.stage.label}</dt>
          <dd class="span">
            "{span.least}°"
            if span.most > span.least { " to {span.most}°" }
          </dd>
          <dd class="from">"from {words.clock_time(span.stage.starts_at)}"</dd>
        </div>
      }
    </dl>
  </section>
}
