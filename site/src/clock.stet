// Turns the screen's frames into the simulation's ticks.
import ./game
import ./wheel { ticks_a_second }

// A hidden tab gets no frames, so a longer gap than this counts as a pause.
const longest_frame_seconds = 0.5

const slow_motion = 0.25

pub var is_slow = false

// How long the page has run, which moves the water and the steam.
pub var seconds = 0.0

task keep_time {
  var last_frame = await Window.next_frame()

  // Starting at a half keeps a screen's small jitters from moving a tick to another frame.
  var ticks_due = 0.5
  loop {
    now = await Window.next_frame()
    elapsed = (now - last_frame) / 1000.0
    last_frame = now
    if elapsed > longest_frame_seconds { continue }

    simulated = if @is_slow { elapsed * slow_motion } else { elapsed }
    if not Window.matches_media("(prefers-reduced-motion: reduce)") { @seconds += simulated }
    ticks_due += simulated * F64(ticks_a_second)
    ticks = ticks_due.floor().to_int_clamped(0, ticks_a_second)
    ticks_due -= F64(ticks)
    game.advance(now, ticks)
    game.glide(elapsed)
  }
}

pub fn toggle_slow() { @is_slow = not @is_slow }
