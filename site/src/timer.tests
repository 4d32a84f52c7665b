import test_tabs { BrowserTab, css, wait }
import ./chart_reader { asks_for_twirl, charts_shell_at, has_chart }
import ./orders { Dealer }
import ./player {
  StackedDeck, click_each, enter_each, finger_at, is_on_red_line, open_breakfast, open_page,
  press_each, readings, serve, slide_finger, speeds, text_of,
}
import ./samples { desk_and_phones }
import ./words { clock_time }

with test_tabs, Dealer = StackedDeck {}

const timer = css(".timer")

fn x_of(tab: BrowserTab, seconds: Int) -> F64 {
  tab.bounding_box(timer).width * F64(seconds) / 720.0
}

fn point_at_time(tab: BrowserTab, seconds: Int, y: F64 = 3.0) {
  tab.point_at(timer, x_of(tab, seconds), y)
}

fn press_time(tab: BrowserTab, seconds: Int, y: F64 = 3.0) {
  point_at_time(tab, seconds, y: y)
  tab.pointer_down()
}

fn click_time(tab: BrowserTab, seconds: Int, y: F64 = 3.0) {
  press_time(tab, seconds, y: y)
  tab.pointer_up()
}

// Taps halfway down the strip, and waits for the click that a browser sends after a tap.
fn tap_time(tab: BrowserTab, seconds: Int) {
  tab.finger_down(timer, x_of(tab, seconds), 14.0)
  wait(80ms)
  tab.finger_up()
  wait(170ms)
}

fn expect_mark_at(tab: BrowserTab, seconds: Int) {
  mark = tab.bounding_box(css(".timer i"))
  expect (mark.x + mark.width / 2.0).is_near(tab.bounding_box(timer).x + x_of(tab, seconds), 1.0)
}

fn summary(tab: BrowserTab) -> Text { text_of(tab, "#doneness") }

fn run_test(tab: BrowserTab) {
  tab.click("Test")
  wait(4s)
}

fn open_with(name: Str) -> BrowserTab {
  tab = open_page(frames_a_second: 4)
  tab.click("Choose {name}")
  tab
}

// Whether there's red anywhere round the middle egg, where its creep is drawn.
fn has_red_line(tab: BrowserTab) -> Bool {
  for step in 0..12 {
    for radius in [95.0, 97.0] {
      if is_on_red_line(tab, F64(step) / 12.0, radius) { return true }
    }
  }

  false
}

test "a click or a tap on the strip cooks the chosen egg at once, where it lies" {
  set_time_limit(120s)
  (width, height) = each(desk_and_phones)
  tab = open_page(frames_a_second: 4)
  tab.resize(width, height)
  tab.click("Choose Momo")
  if width == 1280 { tab.click(timer) } else { tab.tap(timer) }
  expect summary(tab) == "Soft · cooked for 6:00"
  expect tab.texts(css(".layers .name"))[1..].join(",")
    == (List.filled(6, "set white") + List.filled(4, "runny yolk")).join(",")
  expect text_of(tab, ".name-tag") == "Momo soft | Kuri soft | Sora hard"
  tags = tab.bounding_boxes(css(".name-tag"))
  expect tags[0].x < tags[1].x < tags[2].x

  run_test(tab)
  expect readings(tab) == "103° – – – – –"
  for (egg, state) in [("Kuri", "Soft · cooked for 6:00"), ("Sora", "Hard · cooked for 11:00")] {
    tab.click("Choose {egg}")
    expect summary(tab) == state
  }
}

fn open_tablet() -> BrowserTab {
  tab = open_page(frames_a_second: 6, has_touch: true)
  tab.resize(1024, 768)
  tab
}

test "on a tablet, two taps on the strip both cook the chosen egg" {
  tab = open_tablet()
  tab.tap("Choose Momo")
  tap_time(tab, 285)
  expect text_of(tab, ".panel h2") == "Momo" and summary(tab) == "Underdone · cooked for 4:45"
  tap_time(tab, 300)
  expect text_of(tab, ".panel h2") == "Momo" and summary(tab) == "Soft · cooked for 5:00"
  tab.tap("Choose Hana")
  expect summary(tab) == "Raw · cooked for 0:00"
}

test "on any tablet, a tap at any time cooks the chosen egg, and moves nothing that's pressed" {
  set_time_limit(120s)
  tab = open_tablet()
  tab.resize(each(900, 1024, 1120), 768)
  tab.tap("Choose Momo")
  controls = css(".timer, .picker button, .dip")
  at_first = tab.bounding_boxes(controls)
  for seconds in 0..=720 by 15 {
    // The end itself is just off the strip.
    tap_time(tab, min(seconds, 718))
    expect text_of(tab, ".panel h2") == "Momo" and summary(tab).ends_with(" {clock_time(seconds)}")
    expect tab.bounding_boxes(controls) == at_first
  }
}

test "on a tablet, a tap where Lift out first appeared lifts the egg out" {
  tab = open_tablet()
  tab.tap("Choose Yuzu")
  tab.tap("Into the spring")
  button = tab.bounding_box("Lift out")
  wait(4s)
  tab.finger_down(css("html"), button.x + button.width / 2.0, button.y + button.height / 2.0)
  tab.finger_up()
  wait(1s)
  expect summary(tab) == "Underdone · cooked for 2:00" and tab.is_visible("Into the spring")
}

test "times go to the nearest 15 seconds, on the labels too, and past the end is the end" {
  tab = open_with("Yuzu")
  click_time(tab, 290)
  expect summary(tab) == "Underdone · cooked for 4:45" and tab.is_visible("Onto the board")

  tab.click("Choose Hana")
  click_time(tab, 295, y: 20.0)
  expect summary(tab) == "Soft · cooked for 5:00" and tab.is_visible("Onto the board")

  tab.click("Choose Tama")
  press_time(tab, 100)
  point_at_time(tab, -200, y: 90.0)
  expect text_of(tab, ".bubble") == "0:00, raw"
  point_at_time(tab, 760)
  tab.pointer_up()
  expect summary(tab) == "Hard · cooked for 12:00" and tab.is_visible("Onto the board")
  expect text_of(tab, ".name-tag") == "Momo raw | Kuri soft | Sora hard"
}

test "the mark follows a drag, and the egg changes only when it's let go" {
  tab = open_with("Momo")
  press_time(tab, 120)
  point_at_time(tab, 480)
  wait(1s)
  expect text_of(tab, ".bubble") == "8:00, jammy" and summary(tab) == "Raw · cooked for 0:00"
  expect_mark_at(tab, 480)

  point_at_time(tab, 540)
  tab.pointer_up()
  expect tab.texts(css(".layers .name")).count(layer => layer.starts_with("runny")) == 1

  // The pointer is up, so the mark stays behind.
  point_at_time(tab, 600)
  expect_mark_at(tab, 540)
  run_test(tab)
  expect readings(tab) == "8° – – – – –" and tab.count(css(".bubble")) == 0
}

type Interruption = cancel | hide | next_egg | change_games | eat

test "a drag that's interrupted changes no egg, and puts the mark back" {
  set_time_limit(120s)
  tab = open_with("Yuzu")
  tab.finger_down(timer, x_of(tab, 120), 3.0)
  tab.finger_move(timer, x_of(tab, 480), 3.0)
  expect text_of(tab, ".bubble") == "8:00, jammy"

  interruption: Interruption = each(:cancel, :hide, :next_egg, :change_games, :eat)
  match interruption {
    :cancel => tab.cancel_touch()
    :hide => {
      tab.hide()
      tab.show()
    }
    :next_egg => tab.press("n")
    :change_games => enter_each(tab, ["Breakfast", "Cook and spin"])
    :eat => tab.press_in("Eat it", "enter")
  }

  if interruption != :cancel {
    tab.finger_move(timer, x_of(tab, 540), 3.0)
    tab.finger_up()
  }

  expect summary(tab) == "Raw · cooked for 0:00" and tab.count(css(".bubble")) == 0
  expect_mark_at(tab, 0)
  if interruption == :next_egg { tab.click("Choose Yuzu") }
  expect summary(tab) == "Raw · cooked for 0:00"
}

test "a second finger, a right click and a swipe down the page pick nothing" {
  tab = open_with("Momo")
  tab.resize(390, 800)
  tab.right_click(timer)
  tab.finger_down(timer, x_of(tab, 600), 3.0)
  tab.finger_move(timer, x_of(tab, 600), -150.0)
  tab.finger_up()
  expect summary(tab) == "Raw · cooked for 0:00"

  tab.finger_down(timer, x_of(tab, 120), 3.0, finger: 1)
  tab.finger_down(timer, x_of(tab, 600), 3.0, finger: 2)
  tab.finger_up(finger: 2)
  expect summary(tab) == "Raw · cooked for 0:00"
  tab.finger_up(finger: 1)
  expect summary(tab) == "Underdone · cooked for 2:00"
}

test "a pick takes away an egg's reading, red line and chart, and cancels its test" {
  set_time_limit(120s)
  tab = open_page()
  tab.click("Test")
  wait(20s)
  expect text_of(tab, ".name-tag") == "Momo raw | Kuri soft reads 103° | Sora hard"
  expect has_red_line(tab) and not asks_for_twirl(tab)

  click_time(tab, 420)
  wait(125ms)
  expect text_of(tab, ".name-tag") == "Momo raw | Kuri jammy | Sora hard"
  expect readings(tab) == "– – – – – –" and not has_red_line(tab) and not has_chart(tab)
  run_test(tab)
  expect readings(tab) == "– 61° – – – –"

  click_each(tab, ["Choose Momo", "Test"])
  wait(1s)
  click_time(tab, 180)
  wait(5s)
  expect readings(tab) == "– 61° – – – –"
}

test "a pick lifts an egg out of the spring" {
  tab = open_with("Yuzu")
  tab.click("Into the spring")
  wait(2s)
  click_time(tab, 600)
  expect summary(tab) == "Hard · cooked for 10:00"
  expect text_of(tab, ".name-tag") == "Kuri soft | Sora hard | Yuzu hard"
  wait(5s)
  expect summary(tab) == "Hard · cooked for 10:00"
}

test "a pick that lifts an egg onto a full board cancels the test of the egg that makes room" {
  tab = open_with("Yuzu")
  click_each(tab, ["Into the spring", "Choose Momo", "Test"])
  wait(1s)
  tab.click("Choose Yuzu")
  click_time(tab, 360)
  expect text_of(tab, ".name-tag") == "Kuri soft | Sora hard | Yuzu soft"
  tab.click("Choose Momo")
  expect text_of(tab, ".story").starts_with("It's waiting in the basket.")
  wait(5s)
  expect readings(tab) == "– – – – – –"
}

test "an egg that's past the end of the strip is lifted out by a pick, and isn't uncooked" {
  tab = open_with("Sora")
  tab.click("Into the spring")
  wait(4s)
  expect text_of(tab, ".clock") == "13:00"
  expect_mark_at(tab, 720)

  tab.press_in("Cooking time for Sora", "end")
  expect text_of(tab, ".bubble") == "12:00, hard, already past"
  tab.press("enter")
  expect summary(tab) == "Hard · cooked for 13:00" and tab.is_visible("Into the spring")
  expect text_of(tab, ".toast").starts_with("Sora has already had 13:00, and can't be uncooked.")
}

test "a pick leaves alone an egg that's being carried" {
  tab = open_page(frames_a_second: 4)
  finger_at(tab, 626.0, 130.0)
  slide_finger(tab, 500.0, 290.0)
  tab.finger_down(timer, x_of(tab, 600), 3.0, finger: 2)
  tab.finger_up(finger: 2)
  expect summary(tab) == "Raw · cooked for 0:00" and text_of(tab, ".story").starts_with("Let it go")
}

test "a spinning egg stops and starts again by itself, just as after half a second in the spring" {
  set_time_limit(120s)
  var seen = List<List<F64>>()
  for is_picked in [true, false] {
    tab = open_page(frames_a_second: 4)
    tab.click("Twirl")
    wait(1s)
    if is_picked {
      click_time(tab, 375)
    } else {
      tab.click("Into the spring")
      wait(500ms)
      tab.click("Lift out")
    }

    expect summary(tab) == "Soft · cooked for 6:15" and speeds(tab)[0] == 0.0
    wait(2s)
    seen.push(speeds(tab))
    expect speeds(tab)[0] > 0.0 and text_of(tab, ".story").starts_with("Its liquid started it")
    expect text_of(tab, ".name-tag") == "Momo raw | Kuri soft | Sora hard" and not has_red_line(tab)

    // No layer has set, so the chart stays, and ends at the dip.
    expect has_chart(tab) and not charts_shell_at(tab, 2.0)
    tab.close()
  }

  expect seen[0] == seen[1]
}

test "an earlier time uncooks nothing, and the page says why" {
  tab = open_with("Kuri")
  run_test(tab)
  click_time(tab, 360)
  expect tab.count(css(".toast")) == 0

  press_time(tab, 120)
  expect text_of(tab, ".bubble") == "2:00, underdone, already past"
  tab.pointer_up()
  expect tab.has_text(css(".toast"), "Kuri has already had 6:00, and can't be uncooked.")
  expect summary(tab) == "Soft · cooked for 6:00" and readings(tab) == "– 103° – – – –"
  expect_mark_at(tab, 360)
}

fn spoken(tab: BrowserTab) -> Text? { tab.attribute(css("[role=slider]"), "aria-valuetext") }

test "the arrow keys move the mark, Enter picks, and Escape or leaving puts the mark back" {
  set_time_limit(120s)
  tab = open_page(frames_a_second: 4)
  tab.press_in("Choose Tama", "tab")
  expect tab.is_focused("Cooking time for Kuri") and spoken(tab) == "6:00, soft"
  for _ in 0..4 { tab.press("right") }
  expect spoken(tab) == "7:00, jammy" and text_of(tab, ".bubble") == "7:00, jammy"
  expect summary(tab) == "Soft · cooked for 6:00"
  expect_mark_at(tab, 420)

  key = each("enter", "escape", "tab")
  tab.press(key)
  expect summary(tab)
    == if key == "enter" { "Jammy · cooked for 7:00" } else { "Soft · cooked for 6:00" }
  expect spoken(tab) == if key == "enter" { "7:00, jammy" } else { "6:00, soft" }
  expect_mark_at(tab, if key == "enter" { 420 } else { 360 })
}

test "the keys stop at the ends, and a time that's meant for one egg doesn't reach the next" {
  tab = open_with("Yuzu")
  tab.focus("Cooking time for Yuzu")
  for (key, heard) in [
    ("left", "0:00, raw"), ("up", "0:15, raw"), ("end", "12:00, hard"), ("right", "12:00, hard"),
    ("down", "11:45, hard"), ("home", "0:00, raw"), ("end", "12:00, hard"), ("n", "0:00, raw"),
  ] {
    tab.press(key)
    expect spoken(tab) == heard
  }

  tab.press("enter")
  expect tab.is_focused("Cooking time for Hana") and summary(tab) == "Raw · cooked for 0:00"
}

test "Escape ends a drag, and no other key has a say in it" {
  tab = open_with("Momo")
  press_time(tab, 480)
  press_each(tab, ["right", "enter"])
  expect spoken(tab) == "8:00, jammy"
  tab.press("escape")
  tab.pointer_up()
  expect summary(tab) == "Raw · cooked for 0:00" and spoken(tab) == "0:00, raw"
}

test "the strip is only a picture for a served egg and for a revealed mystery egg" {
  tab = open_breakfast()
  if each(true, false) {
    serve(tab, "Dango", 1)
    expect summary(tab) == "Soft · cooked for 6:00"
  } else {
    tab.click("Mystery eggs")
    for egg in ["A", "B", "C"] { tab.click("Egg {egg} is raw") }
    tab.click("Cut them open")
  }

  before = tab.screen()
  for seconds in [660, 715] { click_time(tab, seconds) }
  expect tab.screen() == before and tab.count(css(".time-picker")) == 0
}
