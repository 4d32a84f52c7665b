import test_tabs { css, wait }
import ./player { finger_at, open_page, readings, text_of }

with test_tabs

test "three eggs read the same at any frame rate and in slow motion, until one is dipped" {
  set_time_limit(120s)
  (frames_a_second, slowness) = each((20, 1), (144, 1), (8, 4))
  tab = open_page(frames_a_second: frames_a_second)
  if slowness > 1 { tab.click("Slow motion") }
  for name in ["Momo", "Kuri", "Sora"] {
    for button in ["Choose {name}", "Test"] { tab.click(button) }
    wait(500ms)
  }

  expect tab.count(css(".testing")) == 3
  wait(3700ms * slowness)
  expect text_of(tab, ".readings li")
    == "Momo 515° | Kuri 103° | Sora 0° | Yuzu – | Hana – | Tama –"

  for button in ["Choose Kuri", "Into the spring"] { tab.click(button) }
  expect tab.is_disabled("Test")
  wait(500ms)
  tab.click("Lift out")
  expect readings(tab) == "515° – 0° – – –"
}

test "a test that's interrupted never gives a reading" {
  tab = open_page(frames_a_second: 4)
  tab.click("Test")
  wait(1s)
  match each("Touch", "Twirl all", "a finger") {
    "a finger" => {
      finger_at(tab, 380.0, 438.0)
      tab.finger_up()
    }
    button => tab.click(button)
  }

  expect tab.count(css(".testing")) == 0
  wait(6s)
  expect readings(tab) == "– – – – – –"
}

test "a test waits while you're at another game" {
  set_time_limit(120s)
  tab = open_page(frames_a_second: 20)
  tab.click("Test")
  wait(1s)
  tab.click(each("Breakfast", "Mystery eggs"))
  wait(5s)
  tab.click("Cook and spin")
  wait(2500ms)
  expect readings(tab) == "– – – – – –"
  wait(300ms)
  expect readings(tab) == "– 103° – – – –"
}

test "a reading from the key follows its egg to the basket, and goes when it's eaten" {
  tab = open_page(frames_a_second: 4)
  tab.press("f")
  wait(4s)
  tab.press("b")
  expect readings(tab) == "– 103° – – – –"
  tab.click("Eat it")
  expect readings(tab) == "– – – – – –"
}

test "a mystery egg can't be tested" {
  tab = open_page(frames_a_second: 4)
  tab.click("Mystery eggs")
  tab.press("f")
  wait(4s)
  expect not tab.is_visible("Test") and tab.count(css(".readings, .creep")) == 0
}
