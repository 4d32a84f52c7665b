// Which sounds go with what has happened to an egg between two frames.
import ./piece { Piece }
import ./wheel { full_turn }

pub type Cue = splash | knock | rock | chime(runny_left: Int)

pub fn cue(before: Piece, after: Piece) -> Cue? {
  if after.place != before.place {
    return if after.place == :spring {
      :splash
    } else if after.is_on_board() {
      :knock
    } else {
      none
    }
  }

  runny_left = after.egg.liquid.size
  if after.place == :spring and runny_left < before.egg.liquid.size { return :chime(runny_left) }
  if after.egg.shell.spin() != 0 and quarter_turns(after) != quarter_turns(before) { return :rock }
  none
}

// An egg ticks on the board at each quarter turn, so its speed can be heard.
fn quarter_turns(piece: Piece) -> Int { piece.egg.shell.angle.floor_div(full_turn / 4) }
