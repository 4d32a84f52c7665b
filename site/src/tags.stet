// The labels that lie over the scene. They're markup, so that they stay readable on a small screen.
import ./doneness { doneness }
import ./game
import ./layout
import ./names { name_of }
import ./piece { Figure, Piece }
import ./secrets { is_secret }
import ./words

pub view Tags() {
  for nest, piece in game.kitchen.pieces key nest {
    center = layout.pose(piece.place, nest).center
    left = 100.0 * center.x / layout.width
    top = 100.0 * center.y / layout.height
    <div class="anchor" style.left="{left}%" style.top="{top}%">
      match piece.place {
        :board(_) => <NameTag nest={nest} piece={piece}/>
        :spring => <span class="clock">{secrets.clock_time(nest)}</span>
        :basket | :carried | :served => {}
      }
    </div>
  }
}

view NameTag(nest: Size, piece: Piece) {
  <button class="plain name-tag" aria-pressed={nest == game.chosen} on.click={game.choose(nest)}>
    <b>{name_of(nest)}</b>
    if not is_secret(nest) { " {doneness(piece.egg).name}" }
    if piece.figure() is some(figure) { " " <span class="creep">{in_words(figure)}</span> }
  </button>
}

fn in_words(figure: Figure) -> Text {
  match figure {
    :reading(degrees) => "reads {degrees}°"
    :creep(angle) => words.creep(angle)
  }
}
