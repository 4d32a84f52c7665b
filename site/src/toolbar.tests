import test_tabs
import ./player { open_page, text_of }

with test_tabs

test "the help under the scene tells of just what each game has" {
  tab = open_page(frames_a_second: 4)
  for (game, topics) in [
    ("Cook and spin", "Twirl. | Touch. | Cook. | Test. | Pick."),
    ("Mystery eggs", "Twirl. | Touch. | Guess."),
    ("Breakfast", "Twirl. | Touch. | Cook. | Test. | Serve. | Win."),
  ] {
    tab.click(game)
    expect text_of(tab, ".how b") == topics
  }
}
