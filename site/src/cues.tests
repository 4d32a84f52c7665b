import ./egg { Egg }
import ./piece { Place, twirl }

fn cues_while(take piece: Piece, ticks: Int) -> List<Cue> {
  var heard = List<Cue>()
  for _ in 0..ticks {
    before = copy piece
    piece.tick()
    if cue(before, piece) is some(sound) { heard.push(sound) }
  }

  heard
}

test "each layer chimes once as it sets" {
  expect cues_while(Piece(Egg.raw(), :spring), 6000) == List.filled_by(10, i => Cue.chime(9 - i))
}

test "a twirl's two turns make eight ticks, and a still egg is silent" {
  var piece = Piece(Egg.raw(), :board(:left))
  expect cues_while(piece, 120).is_empty()
  piece.take_hold(twirl)
  expect cues_while(piece, 120) == List.filled(8, Cue.rock)
}

test "an egg splashes into the spring, and knocks on the board" {
  carried = Piece(Egg.raw(), :carried)
  places = [Place.spring, :board(:left), :basket]
  expect places.map(place => cue(carried, Piece(Egg.raw(), place)))
    == [some(Cue.splash), some(Cue.knock), none]
}
