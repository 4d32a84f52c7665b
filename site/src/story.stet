// A sentence on what an egg is doing, and why.
import ./doneness { doneness }
import ./egg { Egg }
import ./layers { layer_count }
import ./piece { Piece }
import ./wheel { turn_a_second }

pub fn story(piece: Piece) -> Text {
  match piece.place {
    :basket => "It's waiting in the basket. {doneness(piece.egg).inside}"
    :carried => "Let it go over the spring, the board or the basket."
    :served => "It has been served. {doneness(piece.egg).inside}"
    :spring => cooking_story(layer_count - piece.egg.liquid.size)
    :board(_) => if piece.egg.liquid.is_empty() { solid_story(piece) } else { liquid_story(piece) }
  }
}

fn cooking_story(set_count: Int) -> Text {
  if set_count == 0 {
    return "The heat is soaking in. Lift it out whenever you like."
  }

  if set_count == layer_count {
    return "Every layer has set, and will stay set. Lift it out."
  }

  "It's setting from the outside in: {set_count} of {layer_count} layers so far."
}

fn solid_story(piece: Piece) -> Str {
  if piece.is_twirled() {
    return "It's set right through, so every layer takes the spin at once."
  }

  if piece.egg.shell.spin() != 0 {
    return "It turns as one solid piece. Now give it a quick touch."
  }

  if piece.mark() is none {
    return "Flick it round. With no liquid to drag on it, it spins well."
  }

  "Stopped for good. Stopping the shell stopped every layer, so there's no spin left anywhere."
}

fn liquid_story(piece: Piece) -> Str {
  if piece.is_twirled() {
    return "The shell leads, and the runny layers lag behind it."
  }

  if piece.grip is not none {
    if is_swirling(piece.egg) {
      return "The shell is held still, but the liquid is still going round."
    }

    return "The shell is held still, and the liquid has next to no spin."
  }

  if piece.egg.shell.spin() == 0 { return resting_story(piece) }
  if piece.mark() is not none {
    return "It's off again! The liquid kept its spin, and has handed some back to the shell."
  }

  if piece.was_held_still {
    return "Its liquid started it from a standstill, with spin left over from the last twirl."
  }

  if is_lagging(piece.egg) {
    "The liquid is still catching up, and drags on the shell as it does."
  } else {
    "The liquid has caught up. Now give the egg a quick touch, and let go."
  }
}

fn resting_story(piece: Piece) -> Str {
  match piece.creep() {
    none => "Flick it round, and watch the runny layers trail behind the shell."
    some(0) => "Its liquid had too little spin left to start it again. Try a quicker touch."
    some(_) => "It crept on until its liquid had too little spin left to push it."
  }
}

// The center is slower than the shell, or some layer is still going the other way.
fn is_lagging(egg: Egg) -> Bool {
  egg.liquid[0].spin().abs() < egg.shell.spin().abs()
    or egg.liquid.any(wheel => wheel.spin() * egg.shell.spin() < 0)
}

fn is_swirling(egg: Egg) -> Bool {
  egg.liquid.any(wheel => wheel.spin().abs() > turn_a_second / 50)
}
