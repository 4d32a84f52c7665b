// Changing from one game to another, and starting a new round.
part of game

// A game's eggs wait, paused, while another game is being played.
data Bench { kitchen: Kitchen, histories: List<History>, chosen: Size }
var benches = Map<Mode, Bench>()

pub fn return_to_cooking() {
  claim @mode == :cook
  claim if old @benches.get(:cook) is some(left) { left.holds(@kitchen, @histories, @chosen) }

  lay_out(:cook, first_kitchen())
}

// A round that was left part way comes back as it was. Otherwise `eggs` are laid out afresh.
pub fn lay_out_mystery(eggs: [Egg]) {
  claim @mode == :mystery
  claim if not old @benches.has(:mystery) {
    @kitchen.pieces.size == 3
      and every i, piece in @kitchen.pieces { piece.egg == eggs[i] and piece.is_on_board() }
  }

  lay_out(:mystery, Kitchen(eggs[0], eggs[1], eggs[2], spares: 0))
}

// The same goes for a breakfast, whose eggs have been cooked for these times.
pub fn lay_out_breakfast(seconds: [Int]) {
  claim @mode == :breakfast
  claim if not old @benches.has(:breakfast) {
    @kitchen.pieces.size == seconds.size and every i, piece in @kitchen.pieces {
      piece.egg.seconds_cooked() == max(seconds[i], 0) and piece.place == :basket
    }
  }

  lay_out(:breakfast, Kitchen.in_basket(seconds))
}

// Brings back the game that's wanted, or if it wasn't put aside, starts a round of it with `fresh`.
fn lay_out(wanted: Mode, take fresh: Kitchen) {
  // A round that's in play isn't put aside too, where it could come back in place of a later one.
  claim @mode == wanted and not @benches.has(wanted)

  // A game comes back as it was put aside, and its eggs are handled by its own rules.
  claim identical(@hands, Hands(mode: wanted))
  claim if old @benches.get(wanted) is some(left) {
    left.holds(@kitchen, @histories, @chosen)
  } else {
    identical(@kitchen, fresh) and every history in @histories { identical(history, History()) }
  }

  // The game that you leave waits as it is, through any number of rounds of the others.
  claim if wanted != old @mode {
    @benches.get(old @mode) is some(kept) and kept.keeps(old @kitchen, old @histories, old @chosen)
  }

  claim every other, waiting in old @benches {
    other == wanted
      or other == old @mode
      or (@benches.get(other) is some(kept) and identical(kept, waiting))
  }

  if wanted != @mode {
    @hands.cancel_all(edit @kitchen)
    @benches[@mode] = Bench { kitchen: @kitchen, histories: @histories, chosen: @chosen }
  }

  blank_charts = fresh.pieces.map(_ => History())
  bench = @benches.swap_remove(wanted)
    else Bench { kitchen: fresh, histories: blank_charts, chosen: 0 }
  @mode = wanted
  @kitchen = bench.kitchen
  @histories = bench.histories
  @chosen = bench.chosen
  @hands = Hands(mode: wanted)
  @poses = Poses(@kitchen, @hands).halved()
}

// The rest of this file defines the words that the claims use. The page runs none of it.

spec fn Bench.holds(self, eggs: Kitchen, charts: List<History>, nest: Size) -> Bool {
  identical(@kitchen, eggs) and identical(@histories, charts) and @chosen == nest
}

// The bench has the game as it was, except that an egg that was in the air has been put down.
spec fn Bench.keeps(self, eggs: Kitchen, charts: List<History>, nest: Size) -> Bool {
  @holds(@kitchen, charts, nest)
    and @kitchen.has_same_eggs(eggs)
    and (identical(@kitchen, eggs) or any piece in eggs.pieces { piece.place == :carried })
}
