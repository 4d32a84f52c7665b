// Every egg's latest reading, side by side.
import ./cast
import ./game
import ./piece { Piece, test_length }

pub view Readings() {
  <ul class="readings" aria-label="Test readings" aria-live="polite">
    for nest, piece in game.kitchen.pieces key nest { <Reading nest={nest} piece={piece}/> }
  </ul>
}

view Reading(nest: Size, piece: Piece) {
  live percent = 100 * (piece.ticks_tested else 0) / test_length

  <li aria-atomic="true">
    <span class="who" style.color={cast.shell_color(nest)}>"{game.name(nest)} "</span>
    <span class="reading">
      if piece.reading is some(degrees) { "{degrees}°" } else { "–" }
    </span>
    if piece.ticks_tested is not none {
      <span class="testing" style.width="{@percent}%"><span class="sr-only">" testing"</span></span>
    }
  </li>
}
