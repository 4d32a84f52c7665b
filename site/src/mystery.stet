// The state of the guessing game.
import random
import storage
import ./doneness { Doneness }
import ./game
import ./piece { Spot }
import ./quiz { Quiz }

pub var round = deal(streak: 0)
pub live best_streak = storage.slot("best-streak", 0)

// The eggs that are judged are the ones on the board, from left to right, whatever the player did.
tested claim if game.mode == :mystery {
  game.kitchen.pieces.size == @round.eggs.size and every i, piece in game.kitchen.pieces {
    piece.place == :board(Spot.all[i]) and piece.egg.ticks_cooked == @round.eggs[i].ticks_cooked
  }
}

fn deal(streak: Int) -> Quiz {
  var rng = random.new(Random.below(1 << 48))
  Quiz.deal(edit rng, streak)
}

pub fn begin() { game.lay_out_mystery(@round.eggs) }

pub fn guess(egg: Size, kind: Doneness) { @round.guess(egg, kind) }

pub fn cut_open() {
  @round.reveal()
  streak = @round.streak
  @best_streak.change(best => best = max(best, streak))
}

pub fn next_round() {
  @round = deal(@round.streak)
  begin()
}
