// What the page may tell of an egg, in whichever game is being played.
import ./game
import ./mystery
import ./orders
import ./words

// While this is true, nothing on the page but its spin may show what's in an egg.
pub fn is_secret(nest: Size) -> Bool {
  match game.mode {
    :cook => false
    :mystery => not mystery.round.is_revealed
    :breakfast => orders.round.is_in_play(nest)
  }
}

var sees_inside = false

pub fn toggle_inside() { @sees_inside = not @sees_inside }

// Whether the scene's eggs are drawn cut open. Only your own eggs go by the switch.
pub live shows_insides = match game.mode {
  :cook => @sees_inside
  :mystery => mystery.round.is_revealed
  :breakfast => orders.round.outcome() != :playing
}

// For an egg that can be cooked. A secret one's clock has only the time that the player has added.
pub fn clock_time(nest: Size) -> Text {
  if is_secret(nest) { return "+{words.clock_time(orders.seconds_added(nest))}" }
  words.clock_time(game.kitchen.pieces[nest].egg.seconds_cooked())
}
