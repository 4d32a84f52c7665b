// The keyboard's shortcuts.
import widgets/dialog
import widgets/shortcuts { Command, Keys }
import ./clock
import ./game
import ./mode { Feature }
import ./orders
import ./piece { Grip, long_press, touch, twirl }
import ./secrets
import ./words

// A game offers a key only if it has what that needs.
table Shortcut | keys: Keys | needs: Feature? | label: Str {
  twirl        | "t"        | none            | "Twirl the chosen egg"
  twirl_back   | "r"        | none            | "Twirl it the other way"
  touch        | "s"        | none            | "Stop it with a quick touch"
  hold         | "h"        | none            | "Hold it still for four seconds"
  fair_test    | "f"        | :tests          | "Give it a fair test"
  twirl_all    | "shift+t"  | none            | "Twirl all"
  touch_all    | "shift+s"  | none            | "Touch all"
  next         | "n"        | none            | "Choose the next egg"
  dip          | "d"        | :dips           | "Dip it in the spring, or lift it out"
  basket       | "b"        | :dips           | "Put it in the basket"
  board        | "o"        | :board_key      | "Put it on the board"
  inside       | "x"        | :seeing_inside  | "See inside"
  slow         | "m"        | none            | "Slow motion"
  help         | "?"        | none            | "Show these keys"
}

type Key = plain(Shortcut) | serve(dish: Size)

live available = Shortcut.all.filter(id => game.has(id.needs else return true))

live commands = @available.map(id => Command { id: Key.plain(id), label: id.label, keys: id.keys })
  + serving_commands()

fn serving_commands() -> List<Command<Key>> {
  if not game.has(:dishes) { return [] }
  dishes = orders.round.deal.dishes
  List.filled_by(dishes.size, i => Command {
    id: Key.serve(i),
    label: "Serve it to {words.dish_name(i, dishes[i])}",
    keys: "{i + 1}",
  })
}

var listener = shortcuts.Listener()
var is_sheet_open = false

pub fn press(event: KeyEvent) {
  // A key that's held down would dip and lift an egg many times a second.
  if event.repeat { return }

  key = @listener.press(event, @commands) else return
  match key {
    :plain(shortcut) => run(shortcut)
    :serve(dish) => orders.serve(game.chosen, dish)
  }
}

fn run(shortcut: Shortcut) {
  match shortcut {
    :twirl => game.grip_chosen(twirl)
    :twirl_back => game.grip_chosen(Grip { ..twirl, spin: -twirl.spin })
    :touch => game.grip_chosen(touch)
    :hold => game.grip_chosen(long_press)
    :fair_test => game.test_chosen()
    :twirl_all => game.grip_all(twirl)
    :touch_all => game.grip_all(touch)
    :next => game.choose_next()
    :dip => game.dip_or_lift(game.chosen)
    :basket => game.move(game.chosen, :basket)
    :board => if not game.chosen_piece.is_on_board() { game.move_to_board(game.chosen) }
    :inside => secrets.toggle_inside()
    :slow => clock.toggle_slow()
    :help => open_sheet()
  }
}

pub fn open_sheet() { @is_sheet_open = true }

pub view KeySheet() {
  if @is_sheet_open {
    <dialog.Dialog aria-label="Keys" on.close={@is_sheet_open = false}>
      <h2>"Keys"</h2>
      <shortcuts.Sheet commands={@commands}/>
      <footer><button on.click={@is_sheet_open = false}>"Close"</button></footer>
    </dialog.Dialog>
  }
}
