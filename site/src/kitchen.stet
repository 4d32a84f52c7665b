// All of the eggs, and the moves between the basket, the spring and the board.
import ./egg { Egg, ticks_a_cooked_second }
import ./piece { Grip, Piece, Place, Spot, touch }
import ./wheel { Way }

// A piece's position in the list is its nest, which is its own place in the basket.
pub type Kitchen { pub readonly pieces: List<Piece>, next_spot: Spot = :left }
  // No two eggs share a spot on the board.
  claim every later in 0..@pieces.size {
    every earlier in 0..later {
      not @pieces[later].is_on_board() or @pieces[earlier].place != @pieces[later].place
    }
  }
  // Only a hand or a test starts a twirl.
  claim every method except [take_hold, start_test] {
    every i, piece in @pieces { not piece.is_twirled() or old @pieces[i].is_twirled() }
  }
  // Whatever is done in the kitchen, no egg gains spin unless it's being twirled.
  claim every method {
    every i, was in old @pieces { was.is_twirled() or @pieces[i].egg.held() <= was.egg.held() }
  }
  // A set layer stays set until its egg is eaten.
  claim every method except [eat] {
    @pieces.size == old @pieces.size
      and every i, piece in @pieces { piece.egg.stays_set_since(old @pieces[i].egg) }
  }
  // An egg that has been served is out of play, and cooks no more.
  claim every method except [eat] {
    every i, was in old @pieces {
      was.place != :served
        or (@pieces[i].place == :served and @pieces[i].egg.ticks_cooked == was.egg.ticks_cooked)
    }
  }

// Three eggs on the board, and some raw ones in the basket.
pub fn Kitchen.new(left: Egg, middle: Egg, right: Egg, spares: Size) -> Kitchen {
  claim result.pieces[0].egg == left
    and result.pieces[1].egg == middle
    and result.pieces[2].egg == right

  on_board: List<Piece> = [
    Piece(left, :board(:left)),
    Piece(middle, :board(:middle)),
    Piece(right, :board(:right)),
  ]
  Kitchen { pieces: on_board + List.filled(spares, Piece(Egg.raw(), :basket)) }
}

// An egg in the basket for each of the times that it's been cooked for.
pub fn Kitchen.in_basket(seconds: [Int]) -> Kitchen {
  claim result.pieces.size == seconds.size
  claim every i, piece in result.pieces {
    piece.place == :basket and piece.egg.seconds_cooked() == max(seconds[i], 0)
  }

  Kitchen { pieces: seconds.map(time => Piece(Egg.cooked_for(time), :basket)) }
}

// The eggs may be in other places or hands, but nothing in them has changed.
pub spec fn Kitchen.has_same_eggs(self, before: Kitchen) -> Bool {
  @pieces.size == before.pieces.size
    and every i, piece in @pieces { identical(piece.egg, before.pieces[i].egg) }
}

pub fn Kitchen.nest_at(self, spot: Spot) -> Size? {
  @pieces.find_where(piece => piece.place == :board(spot))
}

// An empty spot on the board. If it's full, the spots take turns to give up their eggs.
pub fn Kitchen.spare_spot(self) -> Spot {
  Spot.all.first_where(spot => @nest_at(spot) is none) else @next_spot
}

// An egg that's in the way on the board goes back to the basket. A served egg can't be moved.
pub fn Kitchen.move(edit self, nest: Size, place: Place) {
  spec is_served = old @pieces[nest].place == :served
  claim if is_served { identical(self, old self) } else { @pieces[nest].place == place }
  claim every i, piece in @pieces { identical(piece.egg, old @pieces[i].egg) }
  claim every i, was in old @pieces {
    i == nest
      or is_served
      or @pieces[i].place
        == (if was.is_on_board() and was.place == place { Place.basket } else { was.place })
  }

  // An egg that stays where it was isn't disturbed, even if a hand is on it.
  claim every i, was in old @pieces {
    i == nest or @pieces[i].place != was.place or identical(@pieces[i], was)
  }

  if @pieces[nest].place == :served { return }
  if place is :board(spot) {
    if @nest_at(spot) is some(occupant) { @pieces[occupant].put(:basket) }
    @next_spot = spot_after(spot)
  }

  @pieces[nest].put(place)
}

table spot_after(spot: Spot) -> Spot {
  :left   => :middle
  :middle => :right
  :right  => :left
}

pub fn Kitchen.take_hold(edit self, nest: Size, grip: Grip) {
  claim every i, piece in @pieces { identical(piece.egg, old @pieces[i].egg) }

  // Any egg on the board can be twirled or touched.
  claim @pieces[nest].place == old @pieces[nest].place
  claim if @pieces[nest].is_on_board() { @pieces[nest].has_grip(grip) }

  // A quick touch is enough for a hard egg, however fast it's going.
  claim if grip == touch
      and old (@pieces[nest].is_on_board() and @pieces[nest].egg.liquid.is_empty()) {
    @pieces[nest].is_stopped_for_good()
  }

  // A touch is never taken for a twirl, and no other egg feels it.
  claim if grip.spin == 0 { not @pieces[nest].is_twirled() }
  claim every i, piece in @pieces { i == nest or identical(piece, old @pieces[i]) }

  @pieces[nest].take_hold(grip)
}

pub fn Kitchen.start_test(edit self, nest: Size) {
  spec was = old @pieces[nest]
  claim (@pieces[nest].ticks_tested() == 0) == was.is_on_board()
  claim if was.is_on_board() {
    @pieces[nest].egg.is_stilled_from(was.egg)
  } else {
    identical(@pieces[nest], was)
  }

  // Any other egg keeps its spin, and its test goes on.
  claim every i, piece in @pieces { i == nest or identical(piece, old @pieces[i]) }

  @pieces[nest].start_test()
}

pub fn Kitchen.advance(edit self, ticks: Size) {
  // Each egg goes tick by tick and on its own, so it doesn't matter how long the frames are.
  claim every i, was in old @pieces { was.after(ticks) == @pieces[i] }

  // Every egg in the spring cooks for the whole time, and no other cooks at all.
  claim every i, was in old @pieces {
    @pieces[i].egg.ticks_cooked
      == was.egg.ticks_cooked + (if was.place == :spring { ticks } else { 0 })
  }

  // Time moves no egg from its place, and a grip rules its shell until it runs out.
  claim every i, was in old @pieces { @pieces[i].place == was.place }
  claim every i, was in old @pieces { @pieces[i].obeys_grip(was, ticks) }
  claim every i, was in old @pieces { @pieces[i].follows_test(was, ticks) }

  // An egg in the basket, in the spring or in the air doesn't turn.
  claim every i, was in old @pieces { was.is_on_board() or @pieces[i].is_kept_still(was, ticks) }

  // A hard egg that's been touched doesn't turn in this frame, and so not in any later one. If it
  // did, it would pass for a soft one.
  claim every i, was in old @pieces {
    if was.is_stopped_for_good() {
      @pieces[i].is_kept_still(was, ticks) and @pieces[i].is_stopped_for_good()
    }
  }

  // A soft one starts again when it's let go, even in the middle of a frame.
  claim every i, was in old @pieces {
    every way: Way { @pieces[i].restarts(was, ticks, way) }
  }

  for edit piece in @pieces { piece.advance(ticks) }
}

// Whether picking this time is a dip for the egg. No dip turns an egg's clock back, which could
// turn a set layer runny.
pub fn Kitchen.can_cook_to(self, nest: Size, seconds: Int) -> Bool {
  piece = @pieces[nest]
  piece.place is not :carried | :served and piece.egg.seconds_cooked() < seconds
}

// A dip without the wait, which ends where it began. An egg that was in the spring is lifted out,
// even if it's too late for that time.
pub fn Kitchen.cook_to(edit self, nest: Size, seconds: Int) {
  spec was = old @pieces[nest]
  spec is_dip = was.place is not :carried | :served and was.egg.seconds_cooked() < seconds
  spec ticks = seconds * ticks_a_cooked_second - was.egg.ticks_cooked
  claim if is_dip {
    @pieces[nest].egg.ticks_cooked == seconds * ticks_a_cooked_second
  }

  // The egg is just what it would be after waiting in the spring: its layers and their spin, its
  // test, its reading and its mark.
  claim if is_dip { @pieces[nest] == was.after_dip(ticks, @pieces[nest].place) }
  claim if is_dip {
    @pieces[nest].egg.shell.momentum == 0 and @pieces[nest].reading is none
  }

  // Only an egg in the spring goes anywhere, and that's where Lift out would put it.
  claim @pieces[nest].place
    == if was.place == :spring { Place.board((old self).spare_spot()) } else { was.place }

  // No egg is uncooked, and no other egg changes inside. One may have to make room on the board.
  claim is_dip or identical(@pieces[nest].egg, was.egg)
  claim is_dip or was.place == :spring or identical(self, old self)
  claim every i, other in old @pieces { i == nest or identical(@pieces[i].egg, other.egg) }
  claim every i, other in old @pieces {
    i == nest
      or identical(@pieces[i], other)
      or (was.place == :spring and other.place == @pieces[nest].place)
  }

  place = copy @pieces[nest].place
  if @can_cook_to(nest, seconds) {
    edit piece = @pieces[nest]
    piece.put(:spring)
    piece.advance(seconds * ticks_a_cooked_second - piece.egg.ticks_cooked)
    piece.put(place)
  }

  if place == :spring { @move(nest, :board(@spare_spot())) }
}

// A fresh egg takes its place in the basket.
pub fn Kitchen.eat(edit self, nest: Size) {
  claim @pieces.size == old @pieces.size
  claim every i, piece in @pieces { i == nest or identical(piece, old @pieces[i]) }
  claim @pieces[nest].place == :basket and @pieces[nest].egg.ticks_cooked == 0

  @pieces[nest] = Piece(Egg.raw(), :basket)
}
