// What each egg is called, in whichever game is being played.
import ./cast
import ./game

var eaten_counts = List.filled(6, 0)

pub fn name_of(nest: Size) -> Text {
  match game.mode {
    :cook => cast.name(nest, @eaten_counts[nest])
    :mystery => "Egg {cast.letter(nest)}"
    :breakfast => cast.breakfast_names[nest]
  }
}

pub fn initial_of(nest: Size) -> Text {
  if game.mode == :mystery { cast.letter(nest) } else { name_of(nest).first_bytes(1) }
}

// The egg that replaces an eaten one has the nest's next name.
pub fn pass_on(nest: Size) { @eaten_counts[nest] += 1 }
