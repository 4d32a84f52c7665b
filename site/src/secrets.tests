import math { tau }
import test_tabs { BrowserTab, css, wait }
import ./chart_reader { count_yolk_lines, has_chart }
import ./cues { Cue }
import ./layout
import ./orders { Dealer }
import ./piece { Place }
import ./player {
  Color, StackedDeck, click_each, open_breakfast, point_at, point_at_dish, press_at,
  press_in_basket, readings, scene_color, text_of,
}
import ./point { Point }
import ./samples { Nest, sample_times }
import ./sound { Speaker }

type Ear { heard: List<(Cue, Size)> = [] }

Ear is Speaker {
  fn play(edit self, sound: Cue, nest: Size) { @heard.push((sound, nest)) }
}

with test_tabs, Dealer = StackedDeck {}, Speaker = Ear {}

test "a tap puts any egg on the board, and all six readings can be held against the panel's" {
  set_time_limit(120s)
  tab = open_breakfast()
  for nest in 0..6 {
    press_in_basket(tab, nest)
    tab.pointer_up()
    expect tab.count(css(".name-tag")) == min(nest + 1, 3) and tab.count(css(".clock")) == 0
    tab.click("Test")
    if nest % 3 == 2 { wait(4s) }
  }

  expect readings(tab) == "515° 316° 124° 103° 29° 0°"
  expect text_of(tab, ".guide dt") == "Raw | Underdone | Soft | Jammy | Hard"
  expect text_of(tab, ".guide .span") == "515° | 124° to 415° | 103° | 8° to 61° | 0°"
  expect text_of(tab, ".guide .from")
    == "from 0:00 | from 0:45 | from 5:00 | from 7:00 | from 10:00"
}

test "a breakfast egg's clock adds up its dips, and it can't be eaten or looked into" {
  tab = open_breakfast()
  tab.click("Choose Chiyo")
  for dip in [2s, 1s] {
    tab.click("Into the spring")
    wait(dip)
    expect text_of(tab, ".clock") == if dip == 2s { "+1:00" } else { "+1:30" }
    tab.click("Lift out")
    wait(1s)
  }

  tab.press("x")
  expect text_of(tab, "#doneness") == "Cooked for a secret time +1:30"
  expect text_of(tab, ".name-tag") == "Chiyo"
  expect tab.is_disabled("See inside") and not tab.is_visible("Eat it")
  expect tab.count(css("#cutaway, .layers, .timer, .story")) == 0

  tab.click("Cook and spin")
  expect tab.attribute("See inside", "aria-pressed") == "false" and tab.is_visible("Eat it")
}

test "a breakfast egg's chart has only the shell, and the briefest dip empties it" {
  tab = open_breakfast()
  click_each(tab, ["Choose Dango", "Onto the board", "Twirl"])
  wait(1s)
  expect has_chart(tab) and count_yolk_lines(tab, 0.375) == 0

  if each(true, false) {
    tab.press("d")
  } else {
    press_at(tab, 148.0, 438.0)
    point_at(tab, 250.0, 160.0)
    wait(500ms)
    tab.pointer_up()
  }

  tab.click("Lift out")
  wait(250ms)
  expect not has_chart(tab)
}

// Whatever can be done without twirling or serving an egg.
type Move = tap(Nest) | dip(Nest) | hold_over_dish(Nest) | key(Text) | pause(Duration)

fn make(tab: BrowserTab, move: Move) {
  match move {
    :tap(nest) => {
      press_in_basket(tab, nest)
      tab.pointer_up()
    }
    :dip(nest) => {
      press_in_basket(tab, nest)
      point_at(tab, 250.0, 160.0)
      tab.pointer_up()
    }
    :hold_over_dish(nest) => {
      press_in_basket(tab, nest)
      point_at_dish(tab, 1)
    }
    :key(key) => tab.press(key)
    :pause(time) => wait(time)
  }

  wait(250ms)
}

// The middle of each place where an egg can be, and the first and last dash over each bather.
fn telling_points() -> List<Point> {
  var points = List<Point>()
  for nest in 0..6 {
    for place in [Place.basket, :spring] { points.push(layout.pose(place, nest).center) }
    bather = layout.pose(:spring, nest).center - Point { y: 3.0 }
    for turn in [0.6625, 1.3375] { points.push(bather + Point.toward(tau * turn, 42.7)) }
  }

  points + [Point { x: 148.0, y: 438.0 }, Point { x: 380.0, y: 438.0 }]
}

data Impression { words: Text, colors: List<Color>, sounds: List<(Cue, Size)> }

fn impressions(moves: [Move]) -> List<Impression> {
  tab = open_breakfast()
  tab.click("Sound")
  var seen = List<Impression>()
  for move in moves {
    make(tab, move)
    var colors = List<Color>()
    if move is :pause(_) {
      for point in telling_points() { colors.push(scene_color(tab, point.x, point.y)) }
    }

    seen.push(Impression { words: tab.screen(), colors, sounds: Speaker.heard })
  }

  tab.close()
  seen
}

test "until they're spun, two deals look, sound and read the same, whatever is done to them" {
  set_time_limit(120s)
  keys = ["x", "n", "d", "o", "s", "h", "shift+s", "m", "m", "b", "d", "?", "escape"]
  start: List<Move> = [:pause(0s), :tap(0), :tap(5), :dip(1), :dip(2), :dip(4), :pause(1s)]
  end: List<Move> = [:pause(2s), :hold_over_dish(3), :pause(0s), :key("d"), :pause(12s)]
  moves = start + keys.map(key => Move.key(key))[..] + end

  seen = impressions(moves)
  Dealer.seconds = sample_times.reversed()
  Speaker.heard = []
  reversed = impressions(moves)
  for i, impression in seen { expect impression == reversed[i] }
  expect Speaker.heard.has((:splash, 1)) and Speaker.heard.has((:knock, 0))
}

// The colors across Anko's eyes and mouth, after a second in the spring.
fn bathing_face() -> List<Color> {
  tab = open_breakfast()
  tab.click("Into the spring")
  wait(1s)
  center = layout.pose(:spring, 0).center
  var colors = List<Color>()
  for down in [-2.0, 0.0, 2.0, 6.0, 9.0] {
    for across in -14..=14 by 2 {
      colors.push(scene_color(tab, center.x + F64(across), center.y + down))
    }
  }

  tab.close()
  colors
}

test "a bathing breakfast egg has the same face, whether it's raw or hard" {
  set_time_limit(120s)
  raw = bathing_face()
  Dealer.seconds.swap(0, 5)
  expect bathing_face() == raw

  // The points do cross its dark features.
  expect raw.any(((red, _, _)) => red < 120) and raw.any(((red, _, _)) => red > 200)
}

test "a layer that sets in one of your own eggs chimes, even after a visit to Breakfast" {
  tab = open_breakfast()
  click_each(tab, ["Sound", "Cook and spin"])
  wait(250ms)
  tab.click("Into the spring")
  wait(3s)
  expect Speaker.heard == [(Cue.splash, 1), (Cue.chime(3), 1)]
}
