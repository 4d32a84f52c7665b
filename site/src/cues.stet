// Which sounds go with what has happened to an egg between two frames.
import ./piece { Piece }
import ./wheel { full_turn }

pub type Cue = splash | knock | rock | chime(runny_left: Int)

pub fn cue(before: Piece, after: Piece, is_secret: Bool = false) -> Cue? {
  if after.place != before.place {
    return if after.place == :spring {
      :splash
    } else if after.is_on_board() {
      :knock
    } else {
      none
    }
  }

  runny_left = after.egg.liquid.size
  has_set = after.place == :spring and runny_left < before.egg.liquid.size
  if has_set and not is_secret { return :chime(runny_left) }
  if after.egg.shell.spin() != 0 and quarter_turns(after) != quarter_turns(before) { return :rock }
  none
}

// An egg ticks on the board at each quarter turn, so its speed can be heard.
fn quarter_turns(piece: Piece) -> Int { piece.egg.shell.angle.floor_div(full_turn / 4) }

// Two secret eggs whose shells do the same sound the same, whatever is in them.
pub proof fn only_the_shell_is_heard(before: Piece, after: Piece, twin_before: Piece, twin: Piece) {
  require looks_like(before, twin_before) and looks_like(after, twin)

  claim cue(before, after, is_secret: true) == cue(twin_before, twin, is_secret: true)
}

pub spec fn looks_like(piece: Piece, twin: Piece) -> Bool {
  piece.place == twin.place
    and piece.egg.shell.angle == twin.egg.shell.angle
    and piece.egg.shell.spin() == twin.egg.shell.spin()
}
