// Changing from one game to another, and back.
import test_tabs { BrowserTab, css, wait }
import ./chart_reader { have_charts }
import ./layout
import ./orders { Dealer }
import ./player {
  StackedDeck, click_each, cook_and_win, guess, open_breakfast, open_mystery, open_page, point_at,
  press_at, readings, serve, text_of,
}
import ./point { Point }

with test_tabs, Dealer = StackedDeck {}

fn visit_own_eggs(tab: BrowserTab) { click_each(tab, ["Cook and spin", "Mystery eggs"]) }

type Visit = at_the_start | before_each_cut | after_each_cut

test "the mystery eggs on the board are the ones that are judged, whenever you visit your own" {
  set_time_limit(120s)
  visit = each(Visit.at_the_start, :before_each_cut, :after_each_cut)
  tab = open_mystery()
  if visit == :at_the_start { visit_own_eggs(tab) }
  var rounds = Set<List<Text>>()
  for _ in 0..3 {
    guess(tab, ["raw", "raw", "raw"])
    if visit == :before_each_cut { visit_own_eggs(tab) }
    tab.click("Cut them open")
    if visit == :after_each_cut { visit_own_eggs(tab) }

    kinds = tab.texts(css(".name-tag")).map(tag => Text(tag.words().list()[2]))
    expect tab.texts(css(".answer"))
      == kinds.map(kind => if kind == "raw" { "✓ Yes, it's raw." } else { "✗ No, it's {kind}." })
    rounds.add(kinds)
    tab.click("Three more eggs")
  }

  // If every round were dealt alike, old eggs would pass for new ones.
  expect rounds.size > 1
}

test "your own eggs wait while you guess, and your guesses wait while you cook" {
  tab = open_page()
  tab.click("Choose Tama")
  tab.click("Into the spring")
  wait(2s)
  for _ in 0..2 { tab.click("Mystery eggs") }
  tab.click("Egg B is soft")
  wait(2s)
  tab.click("Cook and spin")
  expect text_of(tab, ".clock") == "1:00"
  expect text_of(tab, ".name-tag") == "Momo raw | Kuri soft | Sora hard"
  tab.click("Mystery eggs")
  expect tab.is_checked("Egg B is soft")
}

test "your own eggs come back as you cooked them, even after a second round" {
  tab = open_page(frames_a_second: 4)
  tab.click("Choose Momo")
  tab.click("Into the spring")
  wait(15s)
  tab.click("Lift out")
  tab.click("Mystery eggs")
  guess(tab, ["raw", "raw", "raw"])
  click_each(tab, ["Cut them open", "Three more eggs", "Cook and spin"])
  expect text_of(tab, ".name-tag") == "Momo jammy | Kuri soft | Sora hard"
  expect text_of(tab, "#doneness") == "Jammy · cooked for 7:30"
}

test "the egg that you left cooking is still the one that the keys lift out" {
  tab = open_page(frames_a_second: 4)
  click_each(tab, ["Choose Tama", "Into the spring", "Mystery eggs", "Cook and spin"])

  tab.press("d")
  expect tab.count(css(".clock")) == 0 and text_of(tab, "aside h2") == "Tama"
}

test "your own eggs and the mystery eggs are each as you left them, after a visit to the others" {
  set_time_limit(120s)
  (here, there, names) = each(
    ("Cook and spin", "Mystery eggs", ["Momo", "Kuri", "Sora"]),
    ("Mystery eggs", "Cook and spin", ["Egg A", "Egg B", "Egg C"]),
  )
  tab = open_page(frames_a_second: 4)
  click_each(tab, [here, "Choose {names[2]}", "Twirl"])
  wait(1s)
  tab.click("Touch")
  wait(1s)

  before = tab.screen()
  click_each(tab, [there, "Twirl all"])
  wait(1s)
  tab.click(here)
  expect tab.screen() == before
  expect have_charts(tab, names) == [false, false, true]
}

fn drag(tab: BrowserTab, from: Point, to: Point, held_for: Duration) {
  press_at(tab, from.x, from.y)
  point_at(tab, to.x, to.y)
  wait(held_for)
  tab.pointer_up()
}

test "an egg can be dragged into the spring after a visit to the mystery eggs" {
  tab = open_mystery()
  tab.click("Cook and spin")
  drag(tab, layout.spot_center(:middle), layout.spring_center, held_for: 500ms)
  wait(1s)
  expect text_of(tab, ".clock") == "6:30" and text_of(tab, "#doneness") == "Soft · cooked for 6:30"
}

// Each way of handling an egg, in an order in which each has something to do.
type Move = flick | touch | carry_off | tap_in | tap_out | carry_on | dip | lift | put_away | eat

fn play(tab: BrowserTab, move: Move) {
  middle = layout.spot_center(:middle)
  (spare, bather) = (layout.pose(:basket, 4).center, layout.pose(:spring, 4).center)
  match move {
    :flick => drag(tab, middle - Point { x: 60.0, y: 48.0 }, middle - Point { y: 48.0 }, 0ms)
    :touch => drag(tab, middle, middle, 0ms)
    :carry_off => drag(tab, middle, layout.spring_center, 500ms)
    :tap_in => drag(tab, spare, spare, 0ms)
    :tap_out => drag(tab, bather, bather, 0ms)
    :carry_on => drag(tab, layout.pose(:basket, 5).center, layout.spot_center(:left), 0ms)
    :dip | :lift => tab.press("d")
    :put_away => tab.press("b")
    :eat => tab.press_in("Eat it", "enter")
  }

  wait(500ms)
}

// What a fresh page shows after each move, with a visit to the `visited` game before it.
fn screens_of_play(here: Str, visited: Str, moves: [Move]) -> List<Text> {
  tab = open_page(frames_a_second: 4)
  var screens = List<Text>()
  for move in moves {
    click_each(tab, [visited, here])
    play(tab, move)
    screens.push(tab.screen())
  }

  tab.close()
  screens
}

test "your own eggs play just the same with a visit to the mystery eggs before every move" {
  set_time_limit(120s)
  at_home = screens_of_play("Cook and spin", visited: "Cook and spin", Move.all)
  expect Set.of(at_home).size == Move.all.size
  expect screens_of_play("Cook and spin", visited: "Mystery eggs", Move.all) == at_home
}

test "a breakfast waits as you left it, with its test running, whatever you do in the other games" {
  set_time_limit(120s)
  tab = open_breakfast()
  serve(tab, "Anko", 1)
  click_each(tab, ["Choose Chiyo", "Into the spring", "Choose Beni", "Onto the board", "Test"])

  wait(1s)
  before = tab.screen()
  click_each(
    tab,
    ["Cook and spin", "See inside", "Eat it", "Dismiss", "Mystery eggs", "Twirl all"],
    pause: 1s,
  )

  tab.click("Breakfast")
  expect tab.screen() == before
  wait(2500ms)
  expect readings(tab) == "– – – – –"
  wait(250ms)
  expect readings(tab) == "316° – – – –" and text_of(tab, ".clock") == "+1:52"
}

test "Cook and spin and Mystery eggs wait through a whole breakfast and the next deal" {
  set_time_limit(120s)
  tab = open_breakfast()
  var screens = Map<Text, Text>()
  for game in ["Cook and spin", "Mystery eggs"] {
    click_each(tab, [game, "Twirl all"])
    wait(1s)
    screens[game] = tab.screen()
  }

  tab.click("Breakfast")
  cook_and_win(tab)
  tab.click("Next breakfast")
  for game, before in screens {
    tab.click(game)
    expect tab.screen() == before
  }

  tab.click("Breakfast")
  expect text_of(tab, "#standing") == "6 eggs for 4 dishes"
}

test "a test waits while you're at another game" {
  set_time_limit(120s)
  tab = open_page(frames_a_second: 20)
  tab.click("Test")
  wait(1s)
  tab.click(each("Breakfast", "Mystery eggs"))
  wait(5s)
  tab.click("Cook and spin")
  wait(2500ms)
  expect readings(tab) == "– – – – – –"
  wait(300ms)
  expect readings(tab) == "– 103° – – – –"
}
