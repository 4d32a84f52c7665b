// A chart of how fast the shell and each runny layer have turned.
import browser
import ../cutaway
import ../history { Sample }
import ../layers { layers }
import ../piece { fastest_spin }
import ../point { Point }
import ../wheel { ticks_a_second, turn_a_second }
import ./pen { Pen, stroke, trace_line }

pub const width = 460.0
pub const height = 140.0

const left = 22.0
const right = 452.0
const top = 4.0
const bottom = 120.0

const label_gray = "#9aa9b3"

// The stretch of time that the chart covers, in ticks.
data Span { start: Int, length: Int }

fn Span.x(self, tick: Int) -> F64 { left + (right - left) * F64(tick - @start) / F64(@length) }

// The scale is a square root, or else a slow creep would be lost beside a twirl.
fn y(spin: Int) -> F64 {
  bottom - (bottom - top) * (F64(spin.abs()) / F64(fastest_spin)).sqrt()
}

pub fn draw_chart(pen: Pen, samples: [Sample], shows_liquid: Bool) {
  start = samples.first()?.tick else 0
  span = Span { start, length: max(6 * ticks_a_second, (samples.last()?.tick else 0) - start) }

  pen.font = "12px system-ui, sans-serif"
  draw_axes(pen, span)
  draw_hands(pen, samples, span)
  if samples.is_empty() {
    pen.fill_text("Twirl this egg to chart its spin.", width / 2.0, 52)
  }

  runny_count = if shows_liquid { samples.first()?.liquid.size else 0 } else { 0 }
  for i in 0..runny_count {
    trace_line(pen, samples.map(sample => Point { x: span.x(sample.tick), y: y(sample.liquid[i]) }))
    stroke(pen, cutaway.color(layers[i].part, :runny), 1.4)
  }

  trace_line(pen, samples.map(sample => Point { x: span.x(sample.tick), y: y(sample.shell) }))
  stroke(pen, "white", 2.6)
}

fn draw_axes(pen: Pen, span: Span) {
  pen.fill_style = label_gray
  pen.text_align = :right
  for (quarters, label) in [(0, "0"), (1, "¼"), (4, "1"), (16, "4")] {
    level = y(quarters * turn_a_second / 4)
    trace_line(pen, [Point { x: left, y: level }, Point { x: right, y: level }])
    stroke(pen, "rgb(255 255 255 / 0.1)", 1.0)
    pen.fill_text(label, left - 7.0, level + 4.0)
  }

  pen.text_align = :center
  step = if span.length > 9 * ticks_a_second { 2 } else { 1 }
  for second in span.start / ticks_a_second..=(span.start + span.length) / ticks_a_second {
    x = span.x(second * ticks_a_second)
    if second % step == 0 and left <= x <= right - 6.0 {
      pen.fill_text("{second} s", x, height - 4.0)
    }
  }
}

// A band marks each stretch in which a hand was on the egg.
fn draw_hands(pen: Pen, samples: [Sample], span: Span) {
  var first = 0
  for i, sample in samples {
    if i < samples.size - 1 and sample.hand == samples[first].hand { continue }
    hand = samples[first].hand
    (from, to) = (span.x(samples[first].tick), span.x(sample.tick))
    first = i
    if hand == :away { continue }

    pen.fill_style = if hand == :touching {
      "rgb(255 110 90 / 0.35)"
    } else {
      "rgb(255 255 255 / 0.1)"
    }

    pen.fill_rect(from, top, to - from, bottom - top)
  }
}
