// The speeds of an egg's shell and liquid since its last twirl, for the chart.
import ./egg { Egg }
import ./piece { Piece }
import ./wheel { ticks_a_second }

const ticks_between_samples = 8
const longest = 20 * ticks_a_second

// The record ends once the shell has lain still for this long, so that it stays there to be read.
// Any liquid has settled by then. Waiting for the liquid itself would give a mystery egg away.
const settling_ticks = 2 * ticks_a_second

pub type Hand = away | twirling | touching

pub data Sample { tick: Int, hand: Hand, shell: Int, liquid: List<Int> }

pub type History {
  samples: List<Sample> = [],
  now: Int = 0,
  is_running: Bool = false,
  // How many dips the egg had had when the record began.
  dip_count: Int = 0,
}

pub fn History.new() -> History { History {} }

// The samples to draw for the egg as it is now. The page has no other way to read them.
pub fn History.chart(self, egg: Egg) -> [Sample] {
  // A chart never shows a layer as runny that has set.
  claim every sample in result {
    every layer in 0..sample.liquid.size { egg.state(layer) == :runny }
  }

  // Until a layer sets, the whole record is shown.
  claim if every sample in @samples { sample.liquid.size == egg.liquid.size } { result == @samples }

  if @samples.any(sample => sample.liquid.size > egg.liquid.size) { [] } else { @samples }
}

// Call this before each frame's ticks are run.
pub fn History.record(edit self, piece: Piece, ticks: Size, outlasts_dips: Bool = true) {
  dip_count = piece.dip_count
  if dip_count != @dip_count and not outlasts_dips { self = History { dip_count } }

  hand = hand_on(piece)
  is_new_hand = @samples.last()?.hand != hand
  if hand == :twirling and (is_new_hand or not @is_running) {
    self = History { is_running: true, dip_count }
  }

  if not piece.is_on_board() { @stop() }
  if not @is_running { return }

  liquid = piece.egg.liquid.map(wheel => wheel.spin())
  sample = Sample { tick: @now, hand, shell: piece.egg.shell.spin(), liquid }
  is_due = @now - (@samples.last()?.tick else -longest) >= ticks_between_samples
  if is_new_hand or is_due { @add(sample) }
  @now += ticks
}

// The record ends where it is, as when its egg leaves the board.
pub fn History.stop(edit self) { @is_running = false }

fn History.add(edit self, take sample: Sample) {
  (oldest, lately) = (sample.tick - longest, sample.tick - settling_ticks)
  @samples.retain(earlier => earlier.tick >= oldest)
  @samples.push(sample)
  @is_running =
    @samples.any(seen => seen.tick >= lately and (seen.shell != 0 or seen.hand != :away))
}

fn hand_on(piece: Piece) -> Hand {
  grip = piece.grip else return :away
  if grip.ticks_left == 0 { return :away }
  if grip.spin == 0 { :touching } else { :twirling }
}
