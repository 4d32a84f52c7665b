// The page's state, and the clock that drives it.
import ./egg { Egg }
import ./kitchen { Kitchen }
import ./piece { Grip }
import ./wheel { ticks_a_second }

// A hidden tab gets no frames, so a longer gap than this counts as a pause.
const longest_frame_seconds = 0.25

pub var kitchen = Kitchen(Egg.raw(), Egg.cooked_for(6 * 60), Egg.cooked_for(11 * 60), spares: 3)

// The nest of the egg that the panel shows.
pub var chosen: Size = 1
pub live chosen_piece = @kitchen.pieces[@chosen]

// How long the page has run, which moves the water and the steam.
pub var seconds = 0.0

task keep_time {
  var last_frame = await Window.next_frame()

  // Starting at a half keeps a screen's small jitters from moving a tick to another frame.
  var ticks_due = 0.5
  loop {
    now = await Window.next_frame()
    elapsed = ((now - last_frame) / 1000.0).clamp(0.0, longest_frame_seconds)
    last_frame = now

    @seconds += elapsed
    ticks_due += elapsed * F64(ticks_a_second)
    ticks = ticks_due.floor().to_int_clamped(0, ticks_a_second)
    ticks_due -= F64(ticks)
    @kitchen.advance(ticks)
  }
}

pub fn grip_all(grip: Grip) {
  for nest in 0..@kitchen.pieces.size { @kitchen.take_hold(nest, grip) }
}

pub fn choose(nest: Size) { @chosen = nest }
