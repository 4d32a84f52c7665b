// An egg cut in half.
import browser
import math { tau }
import ../cutaway { Ring, rings }
import ../egg { Egg }
import ../layers { shell_radius }
import ../layout { Pose }
import ../oval { Oval, radians }
import ../point { Point }
import ../wheel { turns_a_second }
import ./pen { Pen, fill, stroke, trace_circle, trace_line, trace_oval }

// A fleck's tail is the path that it would cover in this many seconds.
const tail_seconds = 0.09

pub fn draw_inside(pen: Pen, egg: Egg, pose: Pose, shell_color: Str) {
  facing = radians(egg.shell.angle)
  trace_oval(pen, pose.center, Oval(pose.radius), facing)
  fill(pen, shell_color)
  stroke(pen, "#6b4423", pose.radius * 0.014)

  // Each ring is painted whole, and the next one covers its middle.
  for i, ring in reverse rings(egg) {
    trace_oval(pen, pose.center, oval_at(pose, F64(ring.outer)), facing)
    fill(pen, cutaway.color(ring.part, ring.state))
    edge = if ring.state == :runny { "rgb(255 255 255 / 0.3)" } else { "rgb(130 100 50 / 0.3)" }
    stroke(pen, edge, pose.radius * 0.008)
    draw_flecks(pen, ring, F64(i), pose, facing)
  }
}

fn oval_at(pose: Pose, radius: F64) -> Oval { Oval(pose.radius, share: radius / F64(shell_radius)) }

// Three flecks ride round the middle of each ring, at the angle that its layer has reached.
fn draw_flecks(pen: Pen, ring: Ring, stagger: F64, pose: Pose, facing: F64) {
  track = oval_at(pose, F64(ring.inner + ring.outer) / 2.0)
  size = pose.radius * (if ring.part == :yolk { 0.026 } else { 0.019 })
  tail = (tau * turns_a_second(ring.spin) * tail_seconds).clamp(-1.8, 1.8)

  for fleck in 0..3 {
    angle = radians(ring.angle) + stagger * 0.8 + tau * F64(fleck) / 3.0
    angles = List.filled_by(10, step => angle - tail * F64(step) / 9.0)
    path = angles.map(at => pose.center + Point.toward(at, track.reach(at - facing)))
    if ring.state == :runny {
      trace_line(pen, path)
      stroke(pen, "rgb(255 255 255 / 0.4)", size * 1.3)
    }

    trace_circle(pen, path[0], size)
    fill(pen, if ring.state == :runny { "white" } else { "rgb(150 110 50 / 0.5)" })
  }
}
