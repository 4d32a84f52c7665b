import test_tabs { BrowserTab, css, wait }
import ./layout
import ./orders { Dealer }
import ./piece { Spot }
import ./player {
  StackedDeck, click_each, click_for_eggs, finger_at, open_breakfast, open_page, readings, speeds,
  text_of,
}

with test_tabs, Dealer = StackedDeck {}

test "three eggs read the same at any frame rate and in slow motion, until one is dipped" {
  set_time_limit(120s)
  (frames_a_second, slowness) = each((20, 1), (144, 1), (8, 4))
  tab = open_page(frames_a_second: frames_a_second)
  if slowness > 1 { tab.click("Slow motion") }
  for name in ["Momo", "Kuri", "Sora"] {
    click_each(tab, ["Choose {name}", "Test"])
    wait(500ms)
  }

  expect tab.count(css(".testing")) == 3
  wait(3700ms * slowness)
  expect text_of(tab, ".readings li")
    == "Momo 515° | Kuri 103° | Sora 0° | Yuzu – | Hana – | Tama –"

  click_each(tab, ["Choose Kuri", "Into the spring"])
  expect tab.is_disabled("Test")
  wait(500ms)
  tab.click("Lift out")
  expect readings(tab) == "515° – 0° – – –"
}

test "an underdone egg that was just twirled backward still reads as underdone" {
  is_breakfast = each(false, true)
  Dealer.seconds[1] = 240
  tab = open_page(frames_a_second: 4)
  if is_breakfast {
    click_each(tab, ["Breakfast", "Choose Beni", "Onto the board"])
  } else {
    tab.click("Choose Momo")
    tab.focus("Cooking time for Momo")
    for _ in 0..16 { tab.press("right") }
    tab.press("enter")
    expect text_of(tab, "#doneness") == "Underdone · cooked for 4:00"
  }

  tab.press("r")
  wait(1500ms)
  tab.click("Test")
  wait(4s)
  expect text_of(tab, ".creep") == "reads 124°"
}

test "a soft egg that was just twirled four times, or is being tested, still reads as soft" {
  (button, times, pause) = each(("Twirl", 4, 500ms), ("Test", 1, 400ms))
  tab = open_page(frames_a_second: 10)
  for _ in 0..times {
    tab.click(button)
    wait(pause)
  }

  tab.click("Test")
  wait(4s)
  expect readings(tab) == "– 103° – – – –"
}

test "the other eggs spin on just as they would without the test" {
  var seen = List<List<F64>>()
  for is_tested in [true, false] {
    tab = open_page(frames_a_second: 4)
    tab.click("Twirl all")
    wait(1s)
    if is_tested { tab.click("Test") }
    wait(1s)
    for name in ["Momo", "Sora"] {
      tab.click("Choose {name}")
      seen.push(speeds(tab))
    }

    tab.close()
  }

  expect seen[..2] == seen[2..] and seen.all(layers => layers[10] > 0.0)
}

test "a test that's interrupted never gives a reading" {
  tab = open_page(frames_a_second: 4)
  tab.click("Test")
  wait(1s)
  match each("Touch", "Twirl all", "a finger") {
    "a finger" => {
      finger_at(tab, 380.0, 438.0)
      tab.finger_up()
    }
    button => tab.click(button)
  }

  expect tab.count(css(".testing")) == 0
  wait(6s)
  expect readings(tab) == "– – – – – –"
}

test "a resting finger cancels a test at once, though the test has stilled the egg" {
  tab = open_page(frames_a_second: 4)
  tab.click("Twirl")
  wait(1500ms)
  finger_at(tab, 380.0, 438.0)
  wait(250ms)
  expect speeds(tab)[10] > 0.0
  tab.press("f")
  wait(250ms)
  expect speeds(tab) == List.filled(11, 0.0)

  tab.finger_up()
  wait(5s)
  expect tab.texts(css(".name-tag"))[1] == "Kuri soft stayed still"
  expect readings(tab) == "– – – – – –"
}

test "a second test takes the reading off the tag, and leaves it in the list if it's canceled" {
  set_time_limit(120s)
  tab = open_page(frames_a_second: 4)
  tab.click("Test")
  wait(5s)
  tab.click("Test")
  wait(1s)
  expect tab.texts(css(".name-tag"))[1] == "Kuri soft" and readings(tab) == "– 103° – – – –"

  tab.click("Touch")
  wait(20s)
  expect text_of(tab, ".creep") == "crept 246°" and readings(tab) == "– 103° – – – –"
}

test "a reading from the key follows its egg to the basket, and goes when it's eaten" {
  tab = open_page(frames_a_second: 4)
  tab.press("f")
  wait(4s)
  tab.press("b")
  expect readings(tab) == "– 103° – – – –"
  tab.click("Eat it")
  expect readings(tab) == "– – – – – –"
}

test "a mystery egg can't be tested" {
  tab = open_page(frames_a_second: 4)
  tab.click("Mystery eggs")
  tab.press("f")
  wait(4s)
  expect not tab.is_visible("Test") and tab.count(css(".readings, .creep")) == 0
}

test "a tag shows the creep during a test, and the reading from its end until the egg is handled" {
  set_time_limit(120s)
  tab = open_page(frames_a_second: 4)
  click_for_eggs(tab, ["Momo", "Sora", "Kuri"], "Test")
  wait(3500ms)
  expect tab.texts(css(".creep"))[1].starts_with("crept")
  wait(250ms)
  expect text_of(tab, ".name-tag")
    == "Momo raw reads 515° | Kuri soft reads 103° | Sora hard reads 0°"

  (keys, kuri) = each(("t", ""), ("s", "crept"), ("f", ""), ("dd", ""))
  for key in keys.chars { tab.press("{key}") }
  wait(250ms)
  tags = tab.texts(css(".name-tag"))
  expect (tags[1].words().list().get(2) else "") == kuri
  expect tags[0] == "Momo raw reads 515°" and tags[2] == "Sora hard reads 0°"
}

fn tap_egg(tab: BrowserTab, spot: Spot) {
  center = layout.spot_center(spot)
  finger_at(tab, center.x, center.y)
  wait(125ms)
  tab.finger_up()
}

test "a touch of an egg that has come to rest leaves its reading on its tag" {
  set_time_limit(120s)
  tab = open_page(frames_a_second: 4)
  click_for_eggs(tab, ["Momo", "Sora", "Kuri"], "Test")
  wait(20s)
  for touch in ["a finger on each", "Touch", "Touch all", "s", "h"] {
    match touch {
      "a finger on each" => for spot in [Spot.left, :right, :middle] { tap_egg(tab, spot) }
      "s" | "h" => tab.press(touch)
      button => tab.click(button)
    }

    wait(if touch == "h" { 5s } else { 500ms })
    expect text_of(tab, ".name-tag")
      == "Momo raw reads 515° | Kuri soft reads 103° | Sora hard reads 0°"
  }
}

test "a tap leaves a resting breakfast egg's reading on its tag" {
  tab = open_breakfast()
  click_each(tab, ["Choose Dango", "Onto the board", "Test"])
  wait(20s)
  tap_egg(tab, :left)
  wait(500ms)
  expect text_of(tab, ".name-tag") == "Dango reads 103°"
}

test "a tap that stops a tested egg brings back its creep, counted from that tap" {
  tab = open_page()
  tab.click("Test")
  wait(5s)
  tap_egg(tab, :middle)
  wait(5s)

  // The plain model has it creep 1.97° from there.
  expect text_of(tab, ".creep") == "crept 2°" and readings(tab) == "– 103° – – – –"
}

test "a twirl that a resting finger overrules doesn't put the test's whole creep on the tag" {
  tab = open_page(frames_a_second: 4)
  tab.click("Test")
  wait(20s)
  finger_at(tab, 380.0, 438.0)
  tab.press("t")
  wait(500ms)
  tab.finger_up()
  wait(500ms)
  expect tab.texts(css(".name-tag"))[1] == "Kuri soft"
}

test "a breakfast egg's tag keeps its reading until it's twirled, and the list keeps it longer" {
  set_time_limit(120s)
  tab = open_breakfast()
  click_each(tab, ["Choose Dango", "Onto the board", "Test"])
  wait(10s)
  expect text_of(tab, ".name-tag") == "Dango reads 103°"

  click_each(tab, ["Twirl", "Touch"], pause: 1s)

  expect text_of(tab, ".name-tag").starts_with("Dango crept")
  expect readings(tab) == "– – – 103° – –"
}
