import test_tabs { BrowserTab, css, wait }
import ./chart_reader { chart_color, is_yolk }
import ./egg { Egg }
import ./player {
  click_each, guess, mystery_letters, open_mystery, open_page, point_at, press_at, press_each,
  scene_color, text_of, towel_blue,
}
import ./wheel { turn_a_second, turns_a_second }

with test_tabs

// Tells the eggs apart as a player would, from the page's own clues and how far each one creeps.
fn tell_by_spinning(tab: BrowserTab) -> List<Text> {
  tab.click("Twirl all")
  wait(1500ms)
  tab.click("Touch all")
  wait(4s)
  tab.texts(css(".creep")).map(creep => kind_that(creep))
}

fn kind_that(creep: Str) -> Text {
  if creep == "stayed still" { return "hard" }
  if creep.ends_with("turns") { return "raw" }
  degrees = creep.replace("crept ", "").replace("°", "").to_int() else panic("not an angle")
  if degrees > 90 { "soft" } else { "jammy" }
}

test "spinning is enough to win, round after round, and the best streak is kept" {
  set_time_limit(120s)
  tab = open_mystery()
  for streak in 1..=3 {
    kinds = tell_by_spinning(tab)
    guess(tab, kinds)
    tab.double_click("Cut them open")
    expect tab.texts(css(".answer")) == kinds.map(kind => "✓ Yes, it's {kind}.")
    expect text_of(tab, "#streak") == "Streak {streak} · best {streak}"
    expect text_of(tab, "#doneness").lower_ascii().starts_with(kinds[0])
    tab.click("Three more eggs")
    expect tab.count(css("input:checked")) == 0 and tab.count(css("input")) == 12
  }

  tab.reload()
  tab.click("Mystery eggs")
  expect text_of(tab, "#streak") == "Streak 0 · best 3"

  // A round that's lost doesn't take it away.
  guess(tab, ["raw", "raw", "raw"])
  tab.click("Cut them open")
  expect text_of(tab, "#streak") == "Streak 0 · best 3"
}

test "wrong guesses are marked, and can't be changed afterward" {
  tab = open_mystery()
  kinds = tell_by_spinning(tab)
  guess(tab, [kinds[1], kinds[0], kinds[2]])
  tab.click("Cut them open")
  expect tab.texts(css(".answer.wrong")) == ["✗ No, it's {kinds[0]}.", "✗ No, it's {kinds[1]}."]
  expect text_of(tab, "#verdict").starts_with("1 of 3 right.")
  expect text_of(tab, "#streak") == "Streak 0 · best 0" and tab.is_disabled("Egg A is raw")
}

// The speed of the middle of an egg's yolk, at the end of a twirl.
fn yolk_speed(seconds_cooked: Int) -> F64 {
  var model = Egg.cooked_for(seconds_cooked)
  for _ in 0..120 { model.drive(4 * turn_a_second) }
  turns_a_second(model.liquid[0].spin())
}

// How many of the eggs have the orange line of a raw or a soft egg's yolk in their chart.
fn count_yolk_charts(tab: BrowserTab) -> Int {
  var count = 0
  for letter in mystery_letters {
    tab.click("Choose Egg {letter}")
    wait(125ms)
    colors = [0, 360].map(time => chart_color(tab, 0.5, yolk_speed(time)))
    if colors.any(is_yolk) { count += 1 }
  }

  count
}

test "nothing gives a mystery egg away until it's cut open" {
  tab = open_page()
  tab.click("See inside")
  tab.click("Mystery eggs")
  wait(1s)
  for x in [148.0, 380.0, 612.0] { expect scene_color(tab, x, 383.0) == towel_blue }
  expect text_of(tab, ".name-tag") == "Egg A | Egg B | Egg C"
  expect tab.count(css("#cutaway, .layers, .timer, .story")) == 0
  first = text_of(tab, "aside")
  for letter in ["B", "C"] {
    tab.click("Choose Egg {letter}")
    expect text_of(tab, "aside") == first.replace("Egg A", "Egg {letter}")
  }

  tab.click("Twirl all")
  wait(1s)
  expect count_yolk_charts(tab) == 0

  guess(tab, ["raw", "raw", "raw"])
  tab.click("Cut them open")
  expect count_yolk_charts(tab) == 2
  expect scene_color(tab, 148.0, 383.0) != towel_blue
  expect tab.count(css("#cutaway, .layers, .timer, .story")) == 4
}

test "a mystery egg can't be taken off the board" {
  tab = open_mystery()
  if each(false, true) { click_each(tab, ["Cook and spin", "Mystery eggs"]) }
  press_each(tab, ["d", "b"])
  press_at(tab, 380.0, 438.0)
  point_at(tab, 250.0, 160.0)
  wait(1s)
  tab.pointer_up()
  expect text_of(tab, ".name-tag") == "Egg A | Egg B | Egg C"
}
