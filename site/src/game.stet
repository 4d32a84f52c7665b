// The page's state, and the clock that drives it.
import ./egg { Egg }
import ./kitchen { Kitchen }
import ./layout { Pose }
import ./piece { Grip, Place }
import ./wheel { ticks_a_second }

// A hidden tab gets no frames, so a longer gap than this counts as a pause.
const longest_frame_seconds = 0.5

pub var kitchen = Kitchen(Egg.raw(), Egg.cooked_for(6 * 60), Egg.cooked_for(11 * 60), spares: 3)

// The nest of the egg that the panel shows.
pub var chosen: Size = 1
pub live chosen_piece = @kitchen.pieces[@chosen]

// Where each egg is drawn. It glides to where it belongs.
pub var poses = resting_poses(@kitchen)

// How long the page has run, which moves the water and the steam.
pub var seconds = 0.0

task keep_time {
  var last_frame = await Window.next_frame()

  // Starting at a half keeps a screen's small jitters from moving a tick to another frame.
  var ticks_due = 0.5
  loop {
    now = await Window.next_frame()
    elapsed = (now - last_frame) / 1000.0
    last_frame = now
    if elapsed > longest_frame_seconds { continue }

    @seconds += elapsed
    ticks_due += elapsed * F64(ticks_a_second)
    ticks = ticks_due.floor().to_int_clamped(0, ticks_a_second)
    ticks_due -= F64(ticks)
    @kitchen.advance(ticks)
    glide(elapsed)
  }
}

fn resting_poses(of: Kitchen) -> List<Pose> {
  List.filled_by(of.pieces.size, nest => layout.pose(of.pieces[nest].place, nest))
}

fn glide(elapsed: F64) {
  share = 1.0 - (-14.0 * elapsed).exp()
  for nest, goal in resting_poses(@kitchen) { @poses[nest] += (goal - @poses[nest]) * share }
}

pub fn grip_chosen(grip: Grip) { @kitchen.take_hold(@chosen, grip) }

pub fn move(nest: Size, place: Place) {
  @chosen = nest
  @kitchen.move(nest, place)
}

pub fn move_to_board(nest: Size) { move(nest, :board(@kitchen.spare_spot())) }

pub fn grip_all(grip: Grip) {
  for nest in 0..@kitchen.pieces.size { @kitchen.take_hold(nest, grip) }
}

pub fn choose(nest: Size) { @chosen = nest }

pub fn dip_or_lift(nest: Size) {
  if @kitchen.pieces[nest].place == :spring { move_to_board(nest) } else { move(nest, :spring) }
}
