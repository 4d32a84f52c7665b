import math { tau }
import test_tabs { BrowserTab, css, wait }
import ./chart_reader { chart_color, count_yolk_lines, has_chart, have_charts, is_blank, is_shell }
import ./oval { Oval }
import ./plain_egg { PlainEgg }
import ./player {
  Color, click_each, cutaway_color, middles, open_page, runny_white, runny_yolk, set_white,
  set_yolk, speeds, text_of,
}

with test_tabs

// Reads an upright egg's layers along a line from its center to its left side.
fn painted_layers(tab: BrowserTab) -> List<Color> {
  wait(125ms)
  middles.map(share => cutaway_color(tab, 0.75 * tau, share))
}

test "the cutaway and the list show which layers of each egg are set" {
  tab = open_page()
  expect text_of(tab, "#doneness") == "Soft · cooked for 6:00"
  expect painted_layers(tab) == List.filled(4, runny_yolk) + List.filled(6, set_white)
  names = tab.texts(css(".layers .name"))
  expect names[0] == "shell" and names.size == 11
  expect names[1..7].all(name => name == "set white")
    and names[7..].all(name => name == "runny yolk")

  tab.click("Choose Momo")
  expect text_of(tab, "#doneness") == "Raw · cooked for 0:00"
  expect painted_layers(tab) == List.filled(4, runny_yolk) + List.filled(6, runny_white)

  tab.click("Choose Sora")
  expect text_of(tab, "#doneness") == "Hard · cooked for 11:00"
  expect painted_layers(tab) == List.filled(4, set_yolk) + List.filled(6, set_white)
}

test "a hard egg turns as one, and a touch stops it for good" {
  tab = open_page()
  tab.click("Choose Sora")
  tab.click("Twirl all")

  // The twirl lasts half a second, and a second of friction leaves 4 / e^0.3.
  wait(1500ms)
  expect speeds(tab) == List.filled(11, 2.96)
  tab.click("Touch all")
  wait(1s)
  expect speeds(tab) == List.filled(11, 0.0)
}

test "the Touch button and its key stop the chosen egg, and no other" {
  tab = open_page()
  tab.click("Choose Sora")
  tab.click("Twirl all")
  wait(1s)
  if each(true, false) { tab.click("Touch") } else { tab.press("s") }
  wait(1s)
  expect text_of(tab, ".name-tag") == "Momo raw | Kuri soft | Sora hard stayed still"
}

test "a soft egg's yolk goes on under the finger, and starts the shell again" {
  tab = open_page()
  tab.click("Twirl all")
  wait(1500ms)
  tab.click("Touch all")
  wait(125ms)
  expect speeds(tab)[..7] == List.filled(7, 0.0) and speeds(tab)[7..].all(speed => speed > 1.0)
  wait(1s)
  expect speeds(tab)[0] > 0.1
}

test "the flecks and the speeds are those of the same egg, simulated apart from the page" {
  tab = open_page()
  tab.click("Twirl all")
  wait(750ms)

  var model = PlainEgg.cooked_for(360)
  model.drive(4.0, 120)
  model.coast(60)

  for i in 0..4 {
    expect speeds(tab)[10 - i].is_near(model.layer(i).speed, 0.005)
    fleck = model.layer(i).angle * tau + 0.8 * F64(i)
    expect cutaway_color(tab, fleck, middles[i]) == (255, 255, 255)
  }
}

test "an egg cooks in the spring at a minute in two seconds, and stops when it's lifted out" {
  tab = open_page()
  tab.click("Choose Yuzu")
  tab.click("Into the spring")
  expect tab.is_disabled("Twirl") and tab.is_disabled("Touch")
  wait(5s)
  expect text_of(tab, ".clock") == "2:30"
  expect text_of(tab, "#doneness") == "Underdone · cooked for 2:30"
  expect painted_layers(tab)
    == List.filled(4, runny_yolk) + List.filled(3, runny_white) + List.filled(3, set_white)

  wait(10875ms)
  tab.click("Lift out")
  wait(10s)
  expect text_of(tab, "#doneness") == "Jammy · cooked for 8:00"
  expect text_of(tab, ".timer .reached") == "Jammy"
  expect painted_layers(tab)
    == List.filled(2, runny_yolk) + List.filled(2, set_yolk) + List.filled(6, set_white)

  // The board was full, so Momo made room.
  expect text_of(tab, ".name-tag") == "Kuri soft | Sora hard | Yuzu jammy"
}

test "an egg can go straight from the basket to the board, and be twirled by itself" {
  tab = open_page()
  tab.click("Choose Hana")
  tab.click("Onto the board")
  tab.click("Twirl")
  wait(250ms)
  expect speeds(tab)[0] == 4.0
  tab.click("Sora hard")
  expect text_of(tab, "h2") == "Sora" and speeds(tab)[0] == 0.0
}

test "nothing cooks while the tab is hidden" {
  tab = open_page()
  tab.click("Into the spring")
  tab.hide()
  wait(1m)
  tab.show()
  wait(2s)
  expect text_of(tab, ".clock") == "7:00"
}

test "the chart plots the chosen egg's shell and liquid, and marks the touch" {
  tab = open_page()
  tab.click("Twirl all")
  wait(2s)
  before_touch = speeds(tab)
  tab.click("Touch all")
  wait(2s)
  after_touch = speeds(tab)
  wait(1s)

  expect is_shell(chart_color(tab, 2.0, before_touch[0]))
  expect is_shell(chart_color(tab, 4.0, after_touch[0]))
  yolk = chart_color(tab, 4.0, after_touch[10])
  expect yolk.r > 230 and yolk.b < 30
  expect chart_color(tab, 2.06, 5.0).r == 255 and is_blank(chart_color(tab, 2.3, 5.0))
  expect text_of(tab, ".story").starts_with("It's off again!")

  tab.click("Choose Sora")
  wait(125ms)
  expect is_shell(chart_color(tab, 1.5, 2.96))
  expect is_blank(chart_color(tab, 4.0, after_touch[0]))
  expect text_of(tab, ".story").starts_with("Stopped for good.")
}

test "an egg's chart goes when another layer sets, and its next one has a line fewer" {
  set_time_limit(120s)
  tab = open_page()
  tab.click("Twirl all")
  wait(1500ms)
  tab.click("Touch all")
  wait(6s)
  tab.click("Into the spring")
  wait(1s)
  expect text_of(tab, "#doneness") == "Soft · cooked for 6:30" and has_chart(tab)

  // It has gone in the very frame in which the layer sets.
  wait(1s)
  expect text_of(tab, "#doneness") == "Jammy · cooked for 7:00" and not has_chart(tab)
  wait(500ms)
  expect text_of(tab, "#doneness") == "Jammy · cooked for 7:15" and not has_chart(tab)

  tab.click("Lift out")
  expect have_charts(tab, ["Momo", "Kuri", "Sora"]) == [true, false, true]
  click_each(tab, ["Choose Kuri", "Twirl"])
  wait(1s)
  expect has_chart(tab) and count_yolk_lines(tab, 0.375) == 3
}

test "an egg that starts turning when it's put down is said to be started by its liquid" {
  tab = open_page(frames_a_second: 20)
  tab.click("Twirl")
  wait(1500ms)
  tab.click("Into the spring")
  wait(150ms)
  tab.click("Lift out")
  wait(1s)
  expect speeds(tab)[0] > 0.1 and text_of(tab, ".story").starts_with("Its liquid started it")

  // Nothing touched it, so it has no creep to show.
  expect text_of(tab, ".name-tag") == "Momo raw | Kuri soft | Sora hard"
}

test "an egg that's eaten is replaced by a fresh one with a name of its own, once" {
  tab = open_page()
  tab.click("Twirl")
  wait(1s)
  tab.double_click("Eat it")
  expect tab.count(css(".toast")) == 1
    and tab.has_text(css(".toast"), "You ate Kuri. A tender white")
  expect text_of(tab, "h2") == "Koko" and text_of(tab, "#doneness") == "Raw · cooked for 0:00"
  expect text_of(tab, ".name-tag") == "Momo raw | Sora hard"
  expect painted_layers(tab) == List.filled(4, runny_yolk) + List.filled(6, runny_white)
  expect is_blank(chart_color(tab, 0.75, 3.62))
}

test "a nest's fresh eggs take turns at its three names" {
  tab = open_page(frames_a_second: 4)
  for name in ["Koko", "Kumo", "Kuri"] {
    tab.click("Eat it")
    expect text_of(tab, "h2") == name and text_of(tab, "#doneness") == "Raw · cooked for 0:00"
    wait(1s)
  }

  taste = "Beaten into hot rice, with a little soy sauce."
  expect tab.texts(css(".toast"))[1]
    .starts_with("You ate Koko. {taste} There's a fresh egg in the basket.")
}

test "eating an egg leaves the others as they were cooked" {
  tab = open_page()
  tab.click("Choose Sora")
  tab.click("Eat it")
  expect text_of(tab, ".name-tag") == "Momo raw | Kuri soft"
}

test "the layers of white turn with the shell, and their flecks keep to them" {
  tab = open_page(frames_a_second: 20)
  tab.click("Choose Momo")
  tab.click("Twirl")

  // One frame is twelve ticks, which is a fifth of a turn.
  wait(50ms)
  expect cutaway_color(tab, tau / 5.0, 1.27) == runny_white
  expect cutaway_color(tab, 0.0, 1.1) == (0, 0, 0)

  var model = PlainEgg.cooked_for(0)
  model.drive(4.0, 12)
  for i in 4..10 {
    fleck = model.layer(i).angle * tau + 0.8 * F64(i)
    distance = Oval(1.0, share: middles[i]).reach(fleck - tau / 5.0)
    expect cutaway_color(tab, fleck, distance) == (255, 255, 255)
  }
}

test "the timer's mark and the layers' bars are drawn to scale" {
  tab = open_page()
  (strip, mark) = (tab.bounding_box(css(".timer")), tab.bounding_box(css(".timer i")))
  expect (mark.x + mark.width / 2.0).is_near(strip.x + strip.width * 6.0 / 12.0, 1.0)
  expect tab.bounding_box(css(".stage-hard")).x.is_near(strip.x + strip.width * 10.0 / 12.0, 1.0)

  tab.click("Twirl")
  wait(625ms)
  full = tab.bounding_boxes(css(".bar"))[0].width
  for i, bar in tab.bounding_boxes(css(".bar span")) {
    expect bar.width.is_near(full * speeds(tab)[i] / 4.0, 1.0)
  }
}
