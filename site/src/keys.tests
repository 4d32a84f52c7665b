import test_tabs { BrowserTab, css, wait }
import ./orders { Dealer }
import ./piece { Place }
import ./player { StackedDeck, click_each, open_breakfast, open_page, press_each, speeds, text_of }

with test_tabs, Dealer = StackedDeck {}

test "an egg can be cooked, twirled and touched from the keyboard" {
  tab = open_page(frames_a_second: 4)
  press_each(tab, ["n", "n"])
  tab.key_down("d")
  tab.key_repeat("d")
  tab.key_up("d")
  wait(20s)
  press_each(tab, ["d", "t"])
  wait(1s)
  tab.press("s")
  wait(1s)
  expect text_of(tab, ".name-tag") == "Kuri soft | Sora hard | Yuzu hard stayed still"

  tab.press("shift+t")
  wait(1s)
  tab.press("shift+s")
  wait(1s)
  expect tab.texts(css(".creep")).size == 3
}

test "the keys can twirl an egg back, hold it for long and put it away, as a mouse can" {
  tab = open_page(frames_a_second: 4)
  tab.press("r")
  wait(250ms)
  expect speeds(tab)[0] == -4.0

  wait(1s)
  tab.press("h")
  wait(3s)
  expect speeds(tab)[0] == 0.0 and speeds(tab)[10] < 0.0
  wait(2s)
  expect text_of(tab, ".name-tag") == "Momo raw | Kuri soft stayed still | Sora hard"

  tab.press("b")
  expect text_of(tab, ".name-tag") == "Momo raw | Sora hard"
}

// Moves the chosen egg without a pointer, and returns where the page then shows it.
fn send_by_keys(tab: BrowserTab, from: Place, to: Place) -> Place {
  match to {
    :basket => tab.press("b")
    :spring => tab.press("d")
    :board(_) => if from == :spring {
      tab.press("d")
    } else {
      tab.press_in("Onto the board", "enter")
    }
    :carried | :served => panic("no key leaves an egg there")
  }

  if tab.is_visible("Lift out") { return :spring }
  if tab.is_visible("Onto the board") { :basket } else { :board(:middle) }
}

test "the keyboard takes an egg from any place to any other, and leaves the rest alone" {
  tab = open_page(frames_a_second: 4)
  board = Place.board(:middle)
  tour = [board, :basket, :spring, board, :spring, :basket, board]
  for i in 1..tour.size { expect send_by_keys(tab, tour[i - 1], tour[i]) == tour[i] }
  expect text_of(tab, ".name-tag") == "Momo raw | Kuri soft | Sora hard"
}

test "the keys are listed, and do nothing while the list is open" {
  tab = open_page()
  tab.click("Keys")
  expect tab.is_visible("Twirl the chosen egg")
  tab.press("d")
  tab.click("Close")
  expect not tab.is_visible("Twirl the chosen egg") and tab.is_visible("Into the spring")
}

test "each game lists just its own keys" {
  tab = open_page(frames_a_second: 4)
  for (game, listed) in [
    ("Cook and spin", "T, R, S, H, F, Shift T, Shift S, N, D, B, X, M, ?"),
    ("Mystery eggs", "T, R, S, H, Shift T, Shift S, N, M, ?"),
    ("Breakfast", "T, R, S, H, F, Shift T, Shift S, N, D, B, O, M, ?, 1, 2, 3"),
  ] {
    click_each(tab, [game, "Keys"])
    expect tab.texts(css("dialog dd")).join(", ") == listed
    tab.click("Close")
  }
}

test "Breakfast's keys do nothing in the other games" {
  tab = open_breakfast()
  for game in ["Cook and spin", "Mystery eggs"] {
    tab.click(game)
    tab.press("b")
    before = tab.screen()
    press_each(tab, ["o", "1"])
    expect tab.screen() == before
  }

  tab.click("Breakfast")
  expect text_of(tab, "#standing") == "6 eggs for 3 dishes"
}
