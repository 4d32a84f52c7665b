// What a cook would call an egg.
import ./egg { Egg }
import ./layers { Part, layer_count, layers }

pub table Doneness | label: Str  | starts_at: Int | inside: Str {
  raw              | "Raw"       | 0              | "It's runny all the way through."
  underdone        | "Underdone" | 45             | "Some of its white is still runny."
  soft             | "Soft"      | 300            | "Its white is set, and all of its yolk is runny."
  jammy            | "Jammy"     | 420            | "Only the middle of its yolk is runny."
  hard             | "Hard"      | 600            | "It's set all the way through."
}

spec fn is_runny(egg: Egg, part: Part) -> Bool {
  every i in 0..layer_count { layers[i].part != part or egg.state(i) == :runny }
}

spec fn is_set(egg: Egg, part: Part) -> Bool {
  every i in 0..layer_count { layers[i].part != part or egg.state(i) == :set }
}

pub fn doneness(egg: Egg) -> Doneness {
  claim (result == :raw) == (is_runny(egg, :white) and is_runny(egg, :yolk))
  claim (result == :underdone) == (not is_runny(egg, :white) and not is_set(egg, :white))
  claim (result == :soft) == (is_set(egg, :white) and is_runny(egg, :yolk))
  claim (result == :hard) == (is_set(egg, :white) and is_set(egg, :yolk))

  // The egg timer's stages are right.
  claim every stage: Doneness {
    (Int(stage) <= Int(result)) == (stage.starts_at <= egg.seconds_cooked())
  }

  match egg.liquid.size {
    0 => :hard
    1..=3 => :jammy
    4 => :soft
    5..=9 => :underdone
    else => :raw
  }
}

// What an egg will be called once it has been cooked for this long.
pub fn doneness_at(seconds: Int) -> Doneness {
  Doneness.all.last_where(stage => stage.starts_at <= seconds) else :raw
}

// The timer's mark promises just what the egg turns out to be.
pub proof fn the_mark_is_right(egg: Egg) {
  claim doneness_at(egg.seconds_cooked()) == doneness(egg)
}

pub table taste(stage: Doneness) -> Str {
  :raw       => "Beaten into hot rice, with a little soy sauce."
  :underdone => "A little slippery. It wanted five minutes at least."
  :soft      => "A tender white and a golden, flowing yolk. Just right for toast."
  :jammy     => "Sticky in the middle, and fit for a bowl of ramen."
  :hard      => "Firm right through, and good with a pinch of salt."
}

// How each kind of egg behaves on the board.
pub table clue(stage: Doneness) -> Str {
  :raw       => "Slows the moment you let go. After a touch, it springs back and goes round and round."
  :underdone => "Drags a little, and starts again briskly after a touch."
  :soft      => "Spins well. After a touch, it creeps on for a good part of a turn."
  :jammy     => "Spins well. After a touch, it gives only a small, slow nudge."
  :hard      => "Keeps its speed best after a twirl. One touch stops it for good."
}
