// The rules of the guessing game: three eggs that look alike, to tell apart by spinning them.
import random { Rng }
import ./doneness { Doneness, doneness }
import ./egg { Egg }

pub const egg_count = 3

pub type Quiz {
  pub readonly eggs: List<Egg>,
  // What an egg may be in this round.
  pub readonly choices: List<Doneness>,
  pub readonly guesses: List<Doneness?>,
  pub readonly is_revealed: Bool = false,
  // How many rounds in a row have been all right.
  pub readonly streak: Int,
}
  claim @eggs.size == egg_count and @guesses.size == egg_count
  claim not @is_revealed or @is_complete()

// A first round has a raw, a soft and a hard egg. Once that's been won, there may be jammy ones
// too, and two eggs may be the same.
pub fn Quiz.deal(edit rng: Rng, streak: Int) -> Quiz {
  claim result.streak == streak and result.guesses.all(guess => guess is none)

  choices: List<Doneness> = if streak == 0 {
    [:raw, :soft, :hard]
  } else {
    [:raw, :soft, :jammy, :hard]
  }

  var deck = if streak == 0 { copy choices } else { choices + choices }
  rng.shuffle(edit deck)

  eggs = List.filled_by(egg_count, i => Egg.cooked_for(seconds_for(deck[i])))
  Quiz { eggs, choices, guesses: List.filled(egg_count, none), streak }
}

// Each time is well inside its stage, so that the kinds spin quite differently.
table seconds_for(kind: Doneness) -> Int {
  :raw       => 0
  :underdone => 180
  :soft      => 360
  :jammy     => 510
  :hard      => 660
}

pub fn Quiz.is_complete(self) -> Bool { @guesses.all(guess => guess is not none) }

pub fn Quiz.is_right(self, egg: Size) -> Bool { @guesses[egg] == doneness(@eggs[egg]) }

pub fn Quiz.right_count(self) -> Int {
  var count = 0
  for egg in 0..egg_count {
    if @is_right(egg) { count += 1 }
  }

  count
}

pub fn Quiz.guess(edit self, egg: Size, kind: Doneness) {
  // A guess can't be changed once the answers are out.
  claim if old @is_revealed { identical(self, old self) } else { @guesses[egg] == kind }
  claim identical(self, Quiz { ..old self, guesses: @guesses })
  claim every other in 0..egg_count { other == egg or @guesses[other] == old @guesses[other] }

  if not @is_revealed { @guesses[egg] = kind }
}

pub fn Quiz.reveal(edit self) {
  claim @is_revealed == old @is_complete()

  // What's judged is the eggs that were spun and the guesses that were made.
  claim @eggs == old @eggs and @guesses == old @guesses

  // A round counts once, and adds to the streak only if every guess is right.
  claim if old @is_revealed or not @is_revealed {
    identical(self, old self)
  } else if every i, egg in @eggs { @guesses[i] == doneness(egg) } {
    @streak == old @streak + 1
  } else {
    @streak == 0
  }

  if @is_revealed or not @is_complete() { return }
  @streak = if @right_count() == egg_count { @streak + 1 } else { 0 }
  @is_revealed = true
}
