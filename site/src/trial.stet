// A test's life, and that of the mark that an egg's creep is measured from.
part of piece

// A test stills the egg. Then come a twirl, a second of spinning freely, a touch and two seconds of
// creeping. These are counted in ticks from its start.
const test_touches_at = twirl.ticks_left + ticks_a_second
pub const test_length = test_touches_at + touch.ticks_left + 2 * ticks_a_second

// A mark is the shell's angle when a touch stopped it.
pub type Trial =
  // No test is running, and the tag shows any creep.
  | by_hand(mark: Int?)
  // A test has yet to touch the egg, so any mark is an earlier touch's.
  | spinning(ticks: Int, mark: Int?)
  | creeping(ticks: Int, mark: Int)
  // The test is over, and the tag shows its reading.
  | finished(mark: Int)

fn Trial.mark(self) -> Int? {
  match self {
    :by_hand(mark) | :spinning(_, mark) => mark
    :creeping(_, mark) | :finished(mark) => mark
  }
}

// What a hand does to the shell. A twirl is asked for before it turns anything, and a resting
// finger can overrule it in between.
type Handling = stops(angle: Int) | finds_at_rest | asks_for_twirl | turns

fn Trial.after(self, handling: Handling) -> Trial {
  match (self, handling) {
    (_, :stops(angle)) => :by_hand(angle)
    (:finished(_), :finds_at_rest) => self
    // A test's mark goes with its reading, or the tag would go on to show the test's whole creep.
    (:finished(_), _) => :by_hand(none)
    // Any other mark lasts until the shell has really been turned. In a test, that's its own twirl.
    (:spinning(ticks, _), :turns) => :spinning(ticks, none)
    (_, :turns) => :by_hand(none)
    // Taking hold of an egg cancels its test.
    (_, :finds_at_rest | :asks_for_twirl) => :by_hand(@mark())
  }
}

// Ends a tick of any test that's running, which has left the shell at `angle`.
fn Trial.tick(edit self, angle: Int, edit grip: Grip?, edit reading: Int?) {
  match self {
    :spinning(ticks, mark) if ticks + 1 < test_touches_at => self = :spinning(ticks + 1, mark)
    :spinning(_, _) => {
      grip = touch
      self = :creeping(test_touches_at, angle)
    }
    :creeping(ticks, mark) if ticks + 1 < test_length => self = :creeping(ticks + 1, mark)
    :creeping(_, mark) => {
      reading = degrees(angle - mark)
      self = :finished(mark)
    }
    :by_hand(_) | :finished(_) => return
  }
}
