// An egg as a piece in the game: where it is, and whether a hand is on it.
import ./egg { Egg }
import ./wheel { Way, degrees, ticks_a_second, turn_a_second }

part trial

pub const fastest_spin = 6 * turn_a_second

pub type Spot = left | middle | right
pub type Place = basket | spring | board(Spot) | carried | served

// A hand that turns the shell at `spin`, or holds it still if that's 0. It lets go by itself, so a
// gesture that's interrupted can't leave an egg stuck.
pub data Grip { spin: Int, ticks_left: Int } where ticks_left >= 0

pub const twirl = Grip { spin: 4 * turn_a_second, ticks_left: ticks_a_second / 2 }
pub const touch = Grip { spin: 0, ticks_left: ticks_a_second / 8 }
pub const long_press = Grip { spin: 0, ticks_left: 4 * ticks_a_second }

pub type Piece {
  pub readonly egg: Egg,
  pub readonly place: Place,
  pub readonly grip: Grip? = none,
  // Whatever last had hold of the shell kept it still, so any spin since then is from the liquid.
  pub readonly was_held_still: Bool = false,
  // How often it has gone into the spring, however briefly.
  pub readonly dip_count: Int = 0,
  trial: Trial = :by_hand(none),
  // How many degrees it crept in the last test that it finished.
  pub readonly reading: Int? = none,
}
  claim @is_on_board() or (@grip is none and @trial == :by_hand(none))
  // No hand but the test's own is ever on an egg that's under test.
  claim @keeps_to_schedule()
  // Nor does any spin that the egg had before get into its reading.
  claim if @ticks_tested() == 0 { @egg.is_at_rest() }
  // A reading never outlasts any cooking, which would make it a lie, or its egg's time in play.
  claim @place is not :spring | :served or @reading is none
  // An egg that has just been tested has a reading to show, and no twirl is on it.
  claim if @is_just_tested() { @reading is not none and not @is_twirled() }
  // A hard egg is never shown as having crept: it's on its mark, and about to stop if it hasn't.
  claim if @egg.liquid.is_empty() and @mark() is some(mark) {
    @egg.shell.angle == mark and (@egg.shell.momentum == 0 or @ticks_gripped() > 0)
  }
  claim every method { @egg.stays_set_since(old @egg) }
  // While an egg is left where it is, only a hand changes what its tag counts from.
  claim every method except [put] { @keeps_figure_since(old self) }

// What an egg's tag shows beside its name.
pub type Figure = reading(degrees: Int) | creep(angle: Int)

pub fn Piece.new(take egg: Egg, place: Place) -> Piece { Piece { egg, place } }

pub fn Piece.is_on_board(self) -> Bool { @place is :board(_) }

pub fn Piece.is_twirled(self) -> Bool { @grip is some(grip) and grip.spin != 0 }

// How long the egg has been under test, if it is.
pub fn Piece.ticks_tested(self) -> Int? {
  match @trial {
    :spinning(ticks, _) | :creeping(ticks, _) => ticks
    :by_hand(_) | :finished(_) => none
  }
}

// The shell's angle when a touch stopped it, until it's twirled or moved again.
pub fn Piece.mark(self) -> Int? { @trial.mark() }

// The angle that the shell has turned through by itself since a touch stopped it.
pub fn Piece.creep(self) -> Int? {
  if @is_twirled() { none } else { @egg.shell.angle - (try @mark()) }
}

pub fn Piece.figure(self) -> Figure? {
  claim (result is some(:reading(_))) == @is_just_tested()
  claim if result is some(:reading(shown)) { @reading == shown }
  claim if result is some(:creep(shown)) { @creep() == shown }

  if @trial is :finished(_) { return :reading(try @reading) }
  if @grip is none { :creep(try @creep()) } else { none }
}

pub fn Piece.put(edit self, place: Place) {
  claim @place == place and identical(@egg, old @egg)
  claim @grip is none and @mark() is none and @ticks_tested() is none and not @is_just_tested()
  claim if place is :spring | :served { @reading is none } else { @reading == old @reading }

  @grip = none
  @trial = :by_hand(none)
  if place is :spring | :served { @reading = none }
  if place == :spring and @place != :spring { @dip_count += 1 }
  @place = place
}

// Only an egg on the board can be twirled or touched.
pub fn Piece.take_hold(edit self, grip: Grip) {
  require grip.ticks_left > 0
  claim @place == old @place and identical(@egg, old @egg)
  claim if @is_on_board() { @has_grip(grip) } else { identical(self, old self) }

  // A touch that stops an egg is where its creep is measured from.
  claim if @is_on_board() and grip.spin == 0 and @egg.shell.momentum != 0 { @creep() == 0 }

  // It cancels a test, with no new reading.
  claim @ticks_tested() is none and @reading == old @reading

  // Only a touch that finds the shell at rest leaves a reading on the tag.
  claim @is_just_tested() == (old @is_just_tested() and grip.spin == 0 and @egg.shell.momentum == 0)

  if not @is_on_board() { return }
  @grip = Grip { ..grip, spin: grip.spin.clamp(-fastest_spin, fastest_spin) }
  @trial = @trial.after(
    if grip.spin != 0 {
      :asks_for_twirl
    } else if @egg.shell.momentum != 0 {
      :stops(@egg.shell.angle)
    } else {
      :finds_at_rest
    }
  )
}

pub fn Piece.start_test(edit self) {
  claim @place == old @place and @reading == old @reading
  claim if @is_on_board() {
    @ticks_tested() == 0 and @egg.is_stilled_from(old @egg)
  } else {
    identical(self, old self)
  }

  if not @is_on_board() { return }
  @egg.still()
  @take_hold(twirl)
  @trial = :spinning(0, @mark())
}

pub fn Piece.tick(edit self) {
  claim @place == old @place

  // An egg cooks in the spring, and nowhere else.
  claim @egg.ticks_cooked == old @egg.ticks_cooked + (if @place == :spring { 1 } else { 0 })

  // Only a twirl adds spin to an egg, and a twirl never starts by itself.
  claim old @is_twirled() or (@egg.held() <= old @egg.held() and not @is_twirled())

  // Wherever the egg is, its shell and each runny layer move by their own spins.
  claim @egg.shell.angle == old @egg.shell.angle + @egg.shell.spin()
  claim @egg.has_flowed_since(old @egg)

  claim @obeys_grip(old self, 1)
  claim if not @is_on_board() { @is_kept_still(old self, 1) }

  // Nothing holds back an egg on the board that has been let go, or turns it back.
  claim every way: Way {
    if old @is_due_to_restart(way) { way.of(@egg.shell.spin()) > 0 }
  }

  claim every way: Way {
    if old (@is_free() and @egg.only_turns(way)) { @egg.only_turns(way) }
  }

  // Nor does a touch turn it back.
  claim every way: Way {
    if old (@is_on_board() and not @is_twirled() and @egg.only_turns(way)) { @egg.only_turns(way) }
  }

  // A test's creep is measured from where its touch stopped the shell, and read at its last tick.
  claim @follows_test(old self, 1)
  claim if @ticks_tested() == test_touches_at { @creep() == 0 }
  claim if old @ticks_tested() is some(done) and done >= test_touches_at { @mark() == old @mark() }

  claim if old @ticks_tested() == test_length - 1 {
    @creep() is some(angle) and @reading == degrees(angle)
  }

  if @place == :spring { @egg.cook() }

  // Off the board, the straw, the net or the hand that's carrying it keeps the shell still.
  held_at = if @is_on_board() { spend_tick(edit @grip) } else { some(0) }
  if held_at is some(spin) {
    @egg.drive(spin)
    @was_held_still = spin == 0
    if spin != 0 { @trial = @trial.after(:turns) }
  } else {
    @egg.coast()
  }

  @trial.tick(@egg.shell.angle, edit @grip, edit @reading)
}

// Returns the hand's spin for this tick, or none if it has let go. A spent grip lasts until the
// next tick begins, so that between frames an egg is either seen to be held, or has had its chance
// to start again.
fn spend_tick(edit grip: Grip?) -> Int? {
  if grip?.ticks_left == 0 { grip = none }
  edit hand = grip else return none
  hand.ticks_left -= 1
  hand.spin
}

pub fn Piece.advance(edit self, ticks: Size) {
  claim @place == old @place
  claim @egg.ticks_cooked == old @egg.ticks_cooked + (if @place == :spring { ticks } else { 0 })

  claim old @is_twirled() or @egg.held() <= old @egg.held()

  // However long a stopped egg is left, it never has more spin than was in its liquid.
  claim if old (@egg.shell.momentum == 0 and not @is_twirled()) {
    @egg.held() <= old @egg.held_in_liquid()
  }

  // And if there was none, as in a hard egg, it doesn't turn at all.
  claim if old (@egg.held() == 0 and not @is_twirled()) { @egg.shell.angle == old @egg.shell.angle }

  claim @obeys_grip(old self, ticks) and @follows_test(old self, ticks)
  claim if not @is_on_board() { @is_kept_still(old self, ticks) }

  // However fast a hard egg was going, a touch stops it, and it stays stopped after the touch ends.
  claim if old @is_stopped_for_good() { @is_kept_still(old self, ticks) and @is_stopped_for_good() }

  // However the ticks are split into frames, an egg that's let go starts again.
  claim (old self).after(ticks) == self
  claim every way: Way { @restarts(old self, ticks, way) }

  for done in 0..ticks {
    invariant (old self).after(done) == self
    invariant @obeys_grip(old self, done) and @follows_test(old self, done)
    invariant every way: Way { @restarts(old self, done, way) }
    invariant old @is_twirled() or @egg.held() <= old @egg.held()
    invariant if old (@egg.held() == 0 and not @is_twirled()) { @is_kept_still(old self, done) }

    @tick()
  }
}

// The rest of this file defines the words that the claims use. The page runs none of it.
//
// It writes out a test's times on purpose, so that a slip in the constants can't hide in both. At
// 240 ticks a second, a test twirls until 120, touches from 360 until 390, and is read at 870.

// How many more ticks a hand will be on the egg.
pub spec fn Piece.ticks_gripped(self) -> Int { @grip?.ticks_left else 0 }

// The hand has the egg for as long as it asked, and at its own speed, up to the fastest.
pub spec fn Piece.has_grip(self, asked: Grip) -> Bool {
  @grip is some(grip)
    and grip.ticks_left == asked.ticks_left
    and grip.spin == max(-fastest_spin, min(asked.spin, fastest_spin))
}

// A grip counts down, and has gone a tick after it's spent. Until then the shell goes at just the
// hand's speed, which is 0 for a touch. The only grip that comes by itself is a test's touch.
pub spec fn Piece.obeys_grip(self, before: Piece, ticks: Int) -> Bool {
  if before.grip is some(grip) and ticks <= grip.ticks_left {
    (@grip is some(left) and left.spin == grip.spin and left.ticks_left == grip.ticks_left - ticks)
      and @egg.shell.angle == before.egg.shell.angle + grip.spin * ticks
      and (ticks == 0 or @egg.shell.momentum == grip.spin * @egg.shell.inertia)
  } else {
    @grip is none or (@ticks_tested() is some(done) and 360 <= done <= 390 and done - ticks < 360)
  }
}

spec fn Piece.keeps_to_schedule(self) -> Bool {
  match @trial {
    :spinning(done, _) if 0 <= done <= 120 => @has_held_for(twirl, done)
    :spinning(done, _) => 120 < done < 360 and @grip is none
    :creeping(done, _) if 360 <= done <= 390 => @has_held_for(touch, done - 360)
    :creeping(done, _) => 390 < done < 870 and @grip is none
    :by_hand(_) | :finished(_) => true
  }
}

spec fn Piece.has_held_for(self, asked: Grip, ticks: Int) -> Bool {
  @grip is some(grip) and grip.spin == asked.spin and grip.ticks_left == asked.ticks_left - ticks
}

// Nothing has been done to the egg since its test, but for touches that found it at rest.
pub spec fn Piece.is_just_tested(self) -> Bool { @trial is :finished(_) }

spec fn Piece.keeps_figure_since(self, before: Piece) -> Bool {
  if before.is_just_tested() {
    // A reading goes for a twirl, or for a touch that stops the shell. It never gives way to the
    // test's whole creep, which could pass for another egg's.
    @trial == before.trial
      or (@is_twirled() and @mark() is none)
      or (before.egg.shell.momentum != 0 and @mark() == @egg.shell.angle)
  } else {
    // Any other mark lasts until a hand has turned the egg.
    before.mark() is none or before.is_twirled() or @mark() is not none
  }
}

// A test keeps time, and ends with a reading after 870 ticks. Nothing else gives a new one, and
// time alone doesn't take it off the egg's tag.
pub spec fn Piece.follows_test(self, before: Piece, ticks: Int) -> Bool {
  done = before.ticks_tested()
    else return @ticks_tested() is none
      and @reading == before.reading
      and @is_just_tested() == before.is_just_tested()

  if done + ticks < 870 {
    @ticks_tested() is some(now) and now == done + ticks and @reading == before.reading
  } else {
    @ticks_tested() is none and @reading is not none and @is_just_tested()
  }
}

// The shell hasn't turned, and if any time has passed, it has no spin left.
pub spec fn Piece.is_kept_still(self, before: Piece, ticks: Int) -> Bool {
  @egg.shell.angle == before.egg.shell.angle and (ticks == 0 or @egg.shell.momentum == 0)
}

// A hard egg that's still, or that a finger will hold still for the next tick at least.
pub spec fn Piece.is_stopped_for_good(self) -> Bool {
  @egg.liquid.is_empty()
    and not @is_twirled()
    and (@egg.shell.momentum == 0 or @ticks_gripped() > 0)
}

// The egg is on the board, and no hand will be on it in the next tick.
pub spec fn Piece.is_free(self) -> Bool { @is_on_board() and @ticks_gripped() == 0 }

spec fn Piece.is_due_to_restart(self, way: Way) -> Bool {
  @is_free() and @egg.shell.momentum == 0 and @egg.is_urged(way)
}

// What the piece will be after so many ticks, taken one at a time. It's none if a number overflows.
pub spec fn Piece.after(self, ticks: Int) -> Piece? {
  if ticks <= 0 { self } else { ticked(try @after(ticks - 1)) }
}

fn ticked(take piece: Piece) -> Piece? {
  piece.tick()
  piece
}

// What the piece will be once it's put in the spring, left for so many ticks and put somewhere.
pub spec fn Piece.after_dip(self, ticks: Int, place: Place) -> Piece? {
  moved(try moved(self, :spring).after(ticks), place)
}

fn moved(take piece: Piece, place: Place) -> Piece {
  piece.put(place)
  piece
}

// If the egg was due to restart when it was let go, at whichever tick that was, it has moved on
// since. Liquid that goes both ways can bring it back later, so then only the first tick counts.
pub spec fn Piece.restarts(self, before: Piece, ticks: Int, way: Way) -> Bool {
  free_ticks = ticks - before.ticks_gripped()
  if free_ticks <= 0 { return true }
  freed = before.after(before.ticks_gripped()) else return false
  if not freed.is_due_to_restart(way) { return true }

  has_moved_on = way.of(@egg.shell.angle - freed.egg.shell.angle) > 0
  if freed.egg.only_turns(way) {
    has_moved_on and @egg.only_turns(way)
  } else {
    has_moved_on or free_ticks > 1
  }
}
