// Dragging eggs to the dishes.
import test_tabs { BrowserTab, css, wait }
import ./player {
  StackedDeck, click_each, color_in, enter_each, finger_at, open_breakfast, point_at, point_at_dish,
  press_at, press_in_basket, text_of, towel_blue,
}
import ./samples { desk_and_phones }

with test_tabs, Dealer = StackedDeck {}

test "an egg is dragged to a dish from the basket, the spring or the board, on any screen" {
  set_time_limit(120s)
  (width, height) = each(desk_and_phones)
  tab = open_breakfast()
  tab.resize(width, height)
  press_in_basket(tab, 3)
  point_at_dish(tab, 2)
  wait(500ms)

  // The egg is seen under the pointer, and the dish lights up.
  (egg, dish) = (tab.bounding_box(css(".aloft")), tab.bounding_box(css("#dish-2.aimed")))
  expect (egg.x + egg.width / 2.0).is_near(dish.x + 25.0, 1.0)
  expect (egg.y + egg.height / 2.0).is_near(dish.y + 40.0, 1.0)
  expect color_in(tab, ".aloft", 220.0, 110.0, 66.0) == towel_blue
  expect tab.count(css(".aimed")) == 1 and not tab.overflows_horizontally(css("html"))
  tab.pointer_up()
  expect text_of(tab, "#served") == "Just right for the toast. Dango was soft, cooked for 6:00."

  // It stops cooking when it leaves the water.
  press_in_basket(tab, 2)
  point_at(tab, 250.0, 160.0)
  tab.pointer_up()
  wait(3s)
  press_at(tab, 370.0, 200.0)
  point_at_dish(tab, 1)
  wait(3s)
  tab.pointer_up()
  expect text_of(tab, "#served") == "Just right for the toast. Chiyo was soft, cooked for 6:00."

  press_in_basket(tab, 4)
  tab.pointer_up()
  press_at(tab, 148.0, 438.0)
  point_at_dish(tab, 3)
  wait(500ms)
  tab.pointer_up()
  expect text_of(tab, "#standing") == "You win!" and tab.count(css(".aloft, .aimed")) == 0
}

test "an egg that's dropped on a filled dish goes back, with no miss" {
  tab = open_breakfast()
  click_each(tab, ["Choose Dango", "Into the spring"])
  wait(1s)
  player.serve(tab, "Dango", 1)
  press_in_basket(tab, 2)
  point_at_dish(tab, 1)
  expect tab.count(css(".aloft")) == 1 and tab.count(css(".aimed")) == 0
  tab.pointer_up()
  expect text_of(tab, "aside h2") == "Chiyo" and tab.is_visible("Onto the board")
  expect text_of(tab, "#standing") == "5 eggs for 2 dishes"
  expect text_of(tab, ".verdict") == "Just right"
}

test "a flick that ends over a dish spins the egg, and doesn't serve it" {
  tab = open_breakfast(frames_a_second: 20)
  tab.resize(390, 800)
  tab.click("Onto the board")
  press_at(tab, 200.0, 438.0)
  point_at_dish(tab, 1)
  wait(100ms)
  tab.pointer_up()
  wait(250ms)
  tab.click("Touch")
  wait(500ms)
  expect text_of(tab, "#standing") == "6 eggs for 3 dishes"
  expect text_of(tab, ".name-tag").starts_with("Anko crept")
}

fn slide_to_dish(tab: BrowserTab, dish: Int, finger: Int) {
  tab.finger_move(css("#dish-{dish}"), 25.0, 40.0, finger: finger)
}

test "when two fingers and a key serve at once, an egg and a dish each count once" {
  tab = open_breakfast()
  finger_at(tab, 684.0, 196.0, finger: 1)
  finger_at(tab, 568.0, 130.0, finger: 2)
  slide_to_dish(tab, 1, finger: 1)
  slide_to_dish(tab, 2, finger: 2)
  expect tab.count(css(".aimed")) == 2

  // The key takes Dango from its finger, and fills the dish that Chiyo is over.
  tab.press("1")
  for finger in [2, 1] { tab.finger_up(finger: finger) }
  expect text_of(tab, "#standing") == "5 eggs for 2 dishes" and tab.count(css(".aloft")) == 0
  expect text_of(tab, ".found") == "soft 6:00"
}

test "an egg isn't served if the touch that holds it over a dish is interrupted" {
  tab = open_breakfast()
  finger_at(tab, 568.0, 130.0)
  slide_to_dish(tab, 1, finger: 1)
  if each(true, false) {
    tab.cancel_touch()
  } else {
    enter_each(tab, ["Mystery eggs", "Breakfast"])
    tab.finger_up()
  }

  wait(250ms)
  expect text_of(tab, "#standing") == "6 eggs for 3 dishes" and tab.is_visible("Onto the board")
}
