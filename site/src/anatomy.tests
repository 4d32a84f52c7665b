// Reads the cutaway's pixels back. What they should be comes from the plain model, and not from the
// Egg that the page draws.
import math { tau }
import test_tabs { BrowserTab, wait }
import ./layers { layers }
import ./oval { Oval }
import ./plain_egg { PlainEgg }
import ./player {
  Color, cutaway_color, middles, open_page, point_at, press_at, runny_white, runny_yolk, set_white,
  set_yolk, speeds,
}

with test_tabs

// Where an egg lies on the board when the page opens, and how long it has been cooked.
table Starter | x: F64 | seconds: Int {
  raw         | 148.0  | 0
  soft        | 380.0  | 360
  hard        | 612.0  | 660
}

fn ring_color(model: PlainEgg, layer: Size) -> Color {
  if layer < model.runny_count() {
    if layer < 4 { runny_yolk } else { runny_white }
  } else {
    if layer < 4 { set_yolk } else { set_white }
  }
}

// The color on a layer's track, where its flecks ride.
fn track_color(tab: BrowserTab, model: PlainEgg, layer: Size, angle: F64) -> Color {
  distance = Oval(1.0, share: middles[layer]).reach(angle - model.shell().angle * tau)
  cutaway_color(tab, angle, distance)
}

// The canvas rounds as it blends, so each part of the color may be off by one.
fn is_tinted(seen: Color, under: Color, tint: Color, share: F64) -> Bool {
  [(seen.0, under.0, tint.0), (seen.1, under.1, tint.1), (seen.2, under.2, tint.2)].all(
    ((got, below, above)) => F64(got).is_near(F64(below) + F64(above - below) * share, 1.5)
  )
}

fn expect_flecks(tab: BrowserTab, model: PlainEgg) {
  listed = speeds(tab)
  for layer in 0..10 {
    body = model.layer(layer)
    expect listed[10 - layer].is_near(body.speed, 0.006)

    plain = ring_color(model, layer)
    for third in 0..3 {
      head = (body.angle + F64(third) / 3.0) * tau + 0.8 * F64(layer)
      seen = track_color(tab, model, layer, head)
      if layer < model.runny_count() {
        expect seen == (255, 255, 255)
      } else {
        expect is_tinted(seen, plain, (150, 110, 50), 0.5)
      }
    }
  }
}

// A runny layer's tail covers where its fleck has been in the last 0.09 s. A set layer has none.
fn expect_tails(tab: BrowserTab, model: PlainEgg) {
  for layer in 0..10 {
    body = model.layer(layer)
    head = body.angle * tau + 0.8 * F64(layer)
    tail = body.speed * tau * 0.09

    // A shorter tail would hide under its fleck, and a longer one would come too near the next.
    expect 0.4 < tail.abs() < 1.5

    // This is an angle that just clears a fleck, in the way that the layer is going.
    step = (if tail < 0.0 { -0.04 } else { 0.04 }) / middles[layer]
    plain = ring_color(model, layer)
    expect track_color(tab, model, layer, head + step) == plain
    expect track_color(tab, model, layer, head - tail - step) == plain

    end = track_color(tab, model, layer, head - tail)
    if layer < model.runny_count() {
      expect is_tinted(end, plain, (255, 255, 255), 0.4)
    } else {
      expect end == plain
    }
  }
}

// Flicks an egg hard enough to reach the top speed, and leaves it for five seconds.
fn flick_and_leave(tab: BrowserTab, egg: Starter, way: F64) -> PlainEgg {
  press_at(tab, egg.x, 400.0)
  point_at(tab, egg.x + 140.0 * way, 530.0)
  tab.pointer_up()
  wait(5s)

  var model = PlainEgg.cooked_for(egg.seconds)
  model.drive(6.0 * way, 72)
  model.coast(5 * 240 - 72)
  model
}

test "every layer's flecks go round with it, either way, and their tails trail behind" {
  set_time_limit(120s)
  tab = open_page(frames_a_second: 4)
  model = flick_and_leave(tab, each(Starter.raw, :soft, :hard), way: each(1.0, -1.0))
  expect_flecks(tab, model)
  expect_tails(tab, model)
}

test "under a finger, the set layers' flecks stop and the runny ones' go on" {
  tab = open_page()
  var model = flick_and_leave(tab, :soft, way: 1.0)
  tab.click("Touch")
  wait(125ms)
  model.drive(0.0, 30)
  expect_flecks(tab, model)

  // Then they all move again.
  wait(1s)
  model.coast(240)
  expect_flecks(tab, model)
}

test "each ring is painted out to its layer's radius, and has an edge there" {
  tab = open_page()
  tab.click("Into the spring")
  wait(4s)
  model = PlainEgg.cooked_for(480)
  for i, layer in layers {
    (inside, edge) = (F64(layer.radius - 1) / 100.0, F64(layer.radius) / 100.0)
    expect cutaway_color(tab, 0.75 * tau, inside) == ring_color(model, i)
    expect cutaway_color(tab, 0.75 * tau, edge) != ring_color(model, i)
    if i < 9 {
      expect cutaway_color(tab, 0.75 * tau, edge + 0.01) == ring_color(model, i + 1)
    }
  }
}
