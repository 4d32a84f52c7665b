import test_tabs { css, wait }
import ./orders { Dealer }
import ./player {
  StackedDeck, click_each, click_for_eggs, color_in, cook_and_win, cutaway_color, lose_breakfast,
  open_breakfast, outcomes, press_each, readings, runny_yolk, scene_color, serve, set_yolk, text_of,
}

with test_tabs, Dealer = StackedDeck {}

test "a win shows the leftovers and adds a dish, and only Breakfast's best outlasts a reload" {
  set_time_limit(120s)
  tab = open_breakfast()
  tab.store(:local, "best-streak", "7")
  expect text_of(tab, ".tray li b") == "Toast | Toast | Ramen"
  expect text_of(tab, ".wants") == "soft egg | soft egg | jammy egg"
  expect not tab.is_visible("Next breakfast")
  cook_and_win(tab)
  expect text_of(tab, "#standing") == "You win!"
  expect text_of(tab, "#wins") == "1 win in a row · best 1"
  expect text_of(tab, ".found")
    == "raw 0:00 | underdone 2:00 | soft 6:00 | soft 6:00 | jammy 8:30 | hard 11:00"

  // The leftovers are cut open in the basket too.
  wait(250ms)
  expect scene_color(tab, 568.0, 196.0) == runny_yolk and scene_color(tab, 684.0, 130.0) == set_yolk

  tab.double_click("Next breakfast")
  expect outcomes(tab) == ["", "", "", ""] and text_of(tab, "#standing") == "6 eggs for 4 dishes"
  expect text_of(tab, "#wins") == "1 win in a row · best 1" and tab.count(css(".found")) == 0

  tab.reload()
  tab.click("Breakfast")
  expect text_of(tab, "#wins") == "0 wins in a row · best 1" and outcomes(tab).size == 3
  tab.click("Mystery eggs")
  expect text_of(tab, "#streak") == "Streak 0 · best 7"
}

test "three misses leave just enough eggs, and a fourth is a loss" {
  tab = open_breakfast()
  serve(tab, "Beni", 1)
  expect text_of(tab, "#served") == "Too runny for the toast. Beni was underdone, cooked for 2:00."
  serve(tab, "Fuku", 3)
  serve(tab, "Anko", 1)
  expect outcomes(tab) == ["Too runny", "", "Too firm"]
  expect text_of(tab, "#standing") == "3 eggs for 3 dishes"
  expect text_of(tab, ".found") == "raw 0:00 | underdone 2:00 | hard 11:00"

  serve(tab, "Ebi", 2)
  expect text_of(tab, "#standing") == "You lose: too few eggs."
  expect text_of(tab, ".verdict") == "Too runny | Too runny | Too firm | Too firm"
  expect tab.texts(css(".found"))[2..4] == ["underdone 4:30", "soft 6:00"]
  tab.click("Choose Dango")
  expect tab.count(css(".tray li button:enabled")) == 0

  tab.click("Next breakfast")
  expect outcomes(tab) == ["", "", ""] and text_of(tab, "#wins") == "0 wins in a row · best 0"
}

test "a lost breakfast's leftover egg is cooked and tested openly, but can't be served" {
  tab = open_breakfast()
  lose_breakfast(tab)
  click_each(tab, ["Choose Dango", "Into the spring"])
  wait(2s)
  expect text_of(tab, ".clock") == "7:00"
  click_each(tab, ["Lift out", "Test"])
  wait(4s)
  expect text_of(tab, ".name-tag") == "Dango jammy reads 61°"

  before = tab.screen()
  tab.press("3")
  expect tab.screen() == before and text_of(tab, "#standing") == "You lose: too few eggs."
}

test "a loss ends the run of wins, and goes back to three dishes" {
  set_time_limit(120s)
  tab = open_breakfast()
  cook_and_win(tab)
  tab.click("Next breakfast")

  // Once every egg is hard, they all miss any dish but a lunch box.
  names = ["Anko", "Beni", "Chiyo", "Dango", "Ebi", "Fuku"]
  click_for_eggs(tab, names, "Into the spring")
  wait(20s)
  dish = tab.texts(css(".wants")).find_where(wants => wants != "hard egg") else panic("all hard")
  for name in names[..3] { serve(tab, name, dish + 1) }
  expect text_of(tab, "#wins") == "0 wins in a row · best 1"
  tab.click("Next breakfast")
  expect outcomes(tab).size == 3
}

test "an egg that's served from the spring is judged as it is at that moment, and cooks no more" {
  set_time_limit(120s)
  (last_frames, added, report) = each(
    (29, "+0:59", "Just right for the toast. Dango was soft, cooked for 6:59."),
    (30, "+1:00", "Too firm for the toast. Dango was jammy, cooked for 7:00."),
  )

  // Each frame is a second of cooking.
  tab = open_breakfast(frames_a_second: 30)
  click_each(tab, ["Choose Dango", "Into the spring"])
  wait(1s + 1s * last_frames / 30 + 5ms)
  expect text_of(tab, ".clock") == added
  serve(tab, "Dango", 1)
  wait(250ms)
  expect text_of(tab, "#served") == report and tab.count(css(".clock")) == 0
  expect report.ends_with("{text_of(tab, "#doneness").cut_last(' ').1 else ""}.")
}

test "a served egg is shown cut open, without its reading, and can't come back" {
  tab = open_breakfast()
  click_each(tab, ["Choose Ebi", "Onto the board", "Test"])
  wait(4s)
  expect readings(tab) == "– – – – 29° –"
  tab.double_click("Serve Ebi to dish 1, toast")
  press_each(tab, ["d", "b", "t", "f"])
  wait(250ms)
  expect readings(tab) == "– – – – –" and text_of(tab, "#standing") == "5 eggs for 3 dishes"
  expect tab.count(css(".name-tag, .clock, .tray li button:enabled, .actions button:enabled")) == 0

  expect text_of(tab, "#doneness") == "Jammy · cooked for 8:30"
  expect cutaway_color(tab, 0.0, 0.0) == runny_yolk
  for picture in [".readings canvas", ".tray footer canvas"] {
    expect color_in(tab, picture, 44.0, 22.0, 22.0) == runny_yolk
  }

  // The others keep their secrets.
  tab.click("Choose Fuku")
  expect tab.count(css("#cutaway, .timer")) == 0 and text_of(tab, ".found") == "jammy 8:30"
}

test "a breakfast can be won from the keyboard, which can't serve an egg twice or to no dish" {
  tab = open_breakfast()
  press_each(tab, ["n", "n", "o", "f", "4"])
  wait(4s)
  expect readings(tab) == "– – 124° – – –"
  tab.press("d")
  wait(2s)

  // The second 2 is for an egg that's gone, and the second 1 for a dish that's filled.
  press_each(tab, ["1", "2", "n", "1", "2", "n", "3"])
  expect outcomes(tab) == ["Just right", "Just right", "Just right"]

  // From Ebi, the next eggs are Fuku, Anko, Beni and Fuku again. None can be served now.
  press_each(tab, ["n", "n", "n", "n", "1"])
  expect text_of(tab, "aside h2") == "Fuku" and tab.count(css(".verdict")) == 3
  tab.press_in("Next breakfast", "enter")
  tab.press("?")
  expect tab.has_text(css("dialog"), "Serve it to dish 4")
  expect not tab.has_text(css("dialog"), "See inside")
}

test "each dish is drawn and labeled, and gets its egg only when that's right" {
  Dealer.dishes = [:rice, :lunch_box, :lunch_box]
  tab = open_breakfast()
  expect text_of(tab, ".tray li b") == "Rice | Lunch box | Lunch box"
  expect text_of(tab, ".wants") == "raw egg | hard egg | hard egg"
  broccoli = (0x2f, 0x6e, 0x35)
  expect color_in(tab, "#dish-1 canvas", 100.0, 50.0, 26.0) == (0xff, 0xfd, 0xf6)
  expect color_in(tab, "#dish-2 canvas", 100.0, 62.0, 33.0) == broccoli

  for (name, dish) in [("Anko", 1), ("Fuku", 2), ("Ebi", 3)] { serve(tab, name, dish) }
  expect color_in(tab, "#dish-1 canvas", 100.0, 50.0, 34.0) == runny_yolk
  expect color_in(tab, "#dish-2 canvas", 100.0, 50.0, 34.0) == set_yolk
  expect color_in(tab, "#dish-3 canvas", 100.0, 62.0, 33.0) == broccoli
}

test "a breakfast survives a player who does things at random" {
  set_time_limit(120s)
  open_breakfast().run_random_steps(60)
}
