// The buttons for the chosen egg.
import icons { Icon }
import widgets/toasts
import ./doneness { doneness, taste }
import ./game
import ./names { name_of }
import ./piece { touch, twirl }

pub view Actions() {
  live is_on_board = game.chosen_piece.is_on_board()

  <div class="actions" class.compact-buttons={game.has(:dishes)}>
    if game.has(:dips) { <DipButton/> }
    if game.chosen_piece.place == :basket {
      <button on.click={game.move_to_board(game.chosen)}>"Onto the board"</button>
    } else {
      <button disabled={not @is_on_board} on.click={game.grip_chosen(twirl)}>"Twirl"</button>
      <button disabled={not @is_on_board} on.click={game.grip_chosen(touch)}>"Touch"</button>
      if game.has(:tests) {
        <button disabled={not @is_on_board} on.click={game.test_chosen()}>"Test"</button>
      }
    }
    if game.has(:eating) {
      // The second half of a double click would eat the fresh egg too.
      <button class="ghost end" on.click={if event.click_count <= 1 { eat() }}>
        <Icon name={icons.utensils}/>"Eat it"
      </button>
    }
  </div>
}

// One button both lowers and lifts the egg, so that it's still under the pointer or has the focus
// when the moment comes.
view DipButton() {
  live is_bathing = game.chosen_piece.place == :spring

  <button
    class="dip"
    class.primary={@is_bathing}
    disabled={game.chosen_piece.place == :served}
    on.click={game.dip_or_lift(game.chosen)}
  >
    if @is_bathing {
      <Icon name={icons.arrow_up_from_line}/>"Lift out"
    } else {
      <Icon name={icons.arrow_down_to_line}/>"Into the spring"
    }
  </button>
}

fn eat() {
  verdict = taste(doneness(game.chosen_piece.egg))
  toasts.show("You ate {name_of(game.chosen)}. {verdict} There's a fresh egg in the basket.")
  game.eat(game.chosen)
  names.pass_on(game.chosen)
}
