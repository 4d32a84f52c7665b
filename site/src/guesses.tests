import test_tabs { BrowserTab, css, wait }
import ./chart_reader { chart_color, have_charts, is_yolk }
import ./egg { Egg }
import ./layout
import ./player {
  click_each, color_in, open_page, point_at, press_at, press_each, scene_color, text_of, towel_blue,
}
import ./point { Point }
import ./wheel { turn_a_second, turns_a_second }

with test_tabs

const letters = ["A", "B", "C"]

fn open_mystery() -> BrowserTab {
  tab = open_page(frames_a_second: 4)
  tab.click("Mystery eggs")
  tab
}

// Tells the eggs apart as a player would, from the page's own clues and how far each one creeps.
fn tell_by_spinning(tab: BrowserTab) -> List<Text> {
  tab.click("Twirl all")
  wait(1500ms)
  tab.click("Touch all")
  wait(4s)
  tab.texts(css(".creep")).map(creep => kind_that(creep))
}

fn kind_that(creep: Str) -> Text {
  if creep == "stayed still" { return "hard" }
  if creep.ends_with("turns") { return "raw" }
  degrees = creep.replace("crept ", "").replace("°", "").to_int() else panic("not an angle")
  if degrees > 90 { "soft" } else { "jammy" }
}

fn guess(tab: BrowserTab, kinds: [Text]) {
  for i, kind in kinds {
    expect tab.is_disabled("Cut them open")
    tab.click("Egg {letters[i]} is {kind}")
  }
}

test "spinning is enough to win, round after round, and the best streak is kept" {
  set_time_limit(120s)
  tab = open_mystery()
  for streak in 1..=3 {
    kinds = tell_by_spinning(tab)
    guess(tab, kinds)
    tab.double_click("Cut them open")
    expect tab.texts(css(".answer")) == kinds.map(kind => "✓ Yes, it's {kind}.")
    expect text_of(tab, "#streak") == "Streak {streak} · best {streak}"
    expect text_of(tab, "#doneness").lower_ascii().starts_with(kinds[0])
    tab.click("Three more eggs")
    expect tab.count(css("input:checked")) == 0 and tab.count(css("input")) == 12
  }

  tab.reload()
  tab.click("Mystery eggs")
  expect text_of(tab, "#streak") == "Streak 0 · best 3"

  // A round that's lost doesn't take it away.
  guess(tab, ["raw", "raw", "raw"])
  tab.click("Cut them open")
  expect text_of(tab, "#streak") == "Streak 0 · best 3"
}

test "wrong guesses are marked, and can't be changed afterward" {
  tab = open_mystery()
  kinds = tell_by_spinning(tab)
  guess(tab, [kinds[1], kinds[0], kinds[2]])
  tab.click("Cut them open")
  expect tab.texts(css(".answer.wrong")) == ["✗ No, it's {kinds[0]}.", "✗ No, it's {kinds[1]}."]
  expect text_of(tab, "#verdict").starts_with("1 of 3 right.")
  expect text_of(tab, "#streak") == "Streak 0 · best 0" and tab.is_disabled("Egg A is raw")
}

// The speed of the middle of an egg's yolk, at the end of a twirl.
fn yolk_speed(seconds_cooked: Int) -> F64 {
  var model = Egg.cooked_for(seconds_cooked)
  for _ in 0..120 { model.drive(4 * turn_a_second) }
  turns_a_second(model.liquid[0].spin())
}

// How many of the eggs have the orange line of a raw or a soft egg's yolk in their chart.
fn count_yolk_charts(tab: BrowserTab) -> Int {
  var count = 0
  for letter in letters {
    tab.click("Choose Egg {letter}")
    wait(125ms)
    colors = [0, 360].map(time => chart_color(tab, 0.5, yolk_speed(time)))
    if colors.any(is_yolk) { count += 1 }
  }

  count
}

test "nothing gives a mystery egg away until it's cut open" {
  tab = open_page()
  tab.click("See inside")
  tab.click("Mystery eggs")
  wait(1s)
  for x in [148.0, 380.0, 612.0] { expect scene_color(tab, x, 383.0) == towel_blue }
  expect text_of(tab, ".name-tag") == "Egg A | Egg B | Egg C"
  expect tab.count(css("#cutaway, .layers, .timer, .story")) == 0
  first = text_of(tab, "aside")
  for letter in ["B", "C"] {
    tab.click("Choose Egg {letter}")
    expect text_of(tab, "aside") == first.replace("Egg A", "Egg {letter}")
  }

  tab.click("Twirl all")
  wait(1s)
  expect count_yolk_charts(tab) == 0

  guess(tab, ["raw", "raw", "raw"])
  tab.click("Cut them open")
  expect count_yolk_charts(tab) == 2
  expect scene_color(tab, 148.0, 383.0) != towel_blue
  expect tab.count(css("#cutaway, .layers, .timer, .story")) == 4
}

test "a mystery egg can't be taken off the board" {
  tab = open_mystery()
  if each(false, true) { visit_own_eggs(tab) }
  press_each(tab, ["d", "b"])
  press_at(tab, 380.0, 438.0)
  point_at(tab, 250.0, 160.0)
  wait(1s)
  tab.pointer_up()
  expect text_of(tab, ".name-tag") == "Egg A | Egg B | Egg C"
}

fn visit_own_eggs(tab: BrowserTab) { click_each(tab, ["Cook and spin", "Mystery eggs"]) }

type Visit = at_the_start | before_each_cut | after_each_cut

test "the eggs on the board are the ones that are judged, whenever you visit the other game" {
  set_time_limit(120s)
  visit = each(Visit.at_the_start, :before_each_cut, :after_each_cut)
  tab = open_mystery()
  if visit == :at_the_start { visit_own_eggs(tab) }
  var rounds = Set<List<Text>>()
  for _ in 0..3 {
    guess(tab, ["raw", "raw", "raw"])
    if visit == :before_each_cut { visit_own_eggs(tab) }
    tab.click("Cut them open")
    if visit == :after_each_cut { visit_own_eggs(tab) }

    kinds = tab.texts(css(".name-tag")).map(tag => Text(tag.words().list()[2]))
    expect tab.texts(css(".answer"))
      == kinds.map(kind => if kind == "raw" { "✓ Yes, it's raw." } else { "✗ No, it's {kind}." })
    rounds.add(kinds)
    tab.click("Three more eggs")
  }

  // If every round were dealt alike, old eggs would pass for new ones.
  expect rounds.size > 1
}

test "your own eggs and your guesses both wait while you're at the other game" {
  tab = open_page()
  tab.click("Choose Tama")
  tab.click("Into the spring")
  wait(2s)
  for _ in 0..2 { tab.click("Mystery eggs") }
  tab.click("Egg B is soft")
  wait(2s)
  tab.click("Cook and spin")
  expect text_of(tab, ".clock") == "1:00"
  expect text_of(tab, ".name-tag") == "Momo raw | Kuri soft | Sora hard"
  tab.click("Mystery eggs")
  expect tab.is_checked("Egg B is soft")
}

test "your own eggs come back as you cooked them, even after a second round" {
  tab = open_page(frames_a_second: 4)
  tab.click("Choose Momo")
  tab.click("Into the spring")
  wait(15s)
  tab.click("Lift out")
  tab.click("Mystery eggs")
  guess(tab, ["raw", "raw", "raw"])
  click_each(tab, ["Cut them open", "Three more eggs", "Cook and spin"])
  expect text_of(tab, ".name-tag") == "Momo jammy | Kuri soft | Sora hard"
  expect text_of(tab, "#doneness") == "Jammy · cooked for 7:30"
}

test "the egg that you left cooking is still the one that the keys lift out" {
  tab = open_page(frames_a_second: 4)
  click_each(tab, ["Choose Tama", "Into the spring", "Mystery eggs", "Cook and spin"])

  tab.press("d")
  expect tab.count(css(".clock")) == 0 and text_of(tab, "aside h2") == "Tama"
}

test "either game is just as you left it after a visit to the other" {
  set_time_limit(120s)
  (here, there, names) = each(
    ("Cook and spin", "Mystery eggs", ["Momo", "Kuri", "Sora"]),
    ("Mystery eggs", "Cook and spin", ["Egg A", "Egg B", "Egg C"]),
  )
  tab = open_page(frames_a_second: 4)
  click_each(tab, [here, "Choose {names[2]}", "Twirl"])
  wait(1s)
  tab.click("Touch")
  wait(1s)

  before = tab.screen()
  click_each(tab, [there, "Twirl all"])
  wait(1s)
  tab.click(here)
  expect tab.screen() == before
  expect have_charts(tab, names) == [false, false, true]
}

fn drag(tab: BrowserTab, from: Point, to: Point, held_for: Duration) {
  press_at(tab, from.x, from.y)
  point_at(tab, to.x, to.y)
  wait(held_for)
  tab.pointer_up()
}

test "an egg can be dragged into the spring after a visit to the mystery eggs" {
  tab = open_mystery()
  tab.click("Cook and spin")
  drag(tab, layout.spot_center(:middle), layout.spring_center, held_for: 500ms)
  wait(1s)
  expect text_of(tab, ".clock") == "6:30" and text_of(tab, "#doneness") == "Soft · cooked for 6:30"
}

// Each way of handling an egg, in an order in which each has something to do.
type Move = flick | touch | carry_off | tap_in | tap_out | carry_on | dip | lift | put_away | eat

fn play(tab: BrowserTab, move: Move) {
  middle = layout.spot_center(:middle)
  (spare, bather) = (layout.pose(:basket, 4).center, layout.pose(:spring, 4).center)
  match move {
    :flick => drag(tab, middle - Point { x: 60.0, y: 48.0 }, middle - Point { y: 48.0 }, 0ms)
    :touch => drag(tab, middle, middle, 0ms)
    :carry_off => drag(tab, middle, layout.spring_center, 500ms)
    :tap_in => drag(tab, spare, spare, 0ms)
    :tap_out => drag(tab, bather, bather, 0ms)
    :carry_on => drag(tab, layout.pose(:basket, 5).center, layout.spot_center(:left), 0ms)
    :dip | :lift => tab.press("d")
    :put_away => tab.press("b")
    :eat => tab.press_in("Eat it", "enter")
  }

  wait(500ms)
}

// What a fresh page shows after each move, with or without a visit to the other game before it.
fn screens_of_play(here: Str, visited: Str, moves: [Move]) -> List<Text> {
  tab = open_page(frames_a_second: 4)
  var screens = List<Text>()
  for move in moves {
    click_each(tab, [visited, here])
    play(tab, move)
    screens.push(tab.screen())
  }

  tab.close()
  screens
}

test "your own eggs play just the same with a visit to the mystery eggs before every move" {
  set_time_limit(120s)
  at_home = screens_of_play("Cook and spin", visited: "Cook and spin", Move.all)
  expect Set.of(at_home).size == Move.all.size
  expect screens_of_play("Cook and spin", visited: "Mystery eggs", Move.all) == at_home
}
