// Where each egg is drawn. It glides to where it belongs.
import ./hands { Hands }
import ./kitchen { Kitchen }
import ./layout { Pose }
import ./point { Point }

pub type Poses { drawn: List<Pose> }

// Each egg is where it belongs.
pub fn Poses.new(kitchen: Kitchen, hands: Hands) -> Poses {
  Poses {
    drawn: List.filled_by(kitchen.pieces.size, nest => {
      layout.pose(kitchen.pieces[nest].place, nest, pointer: hands.finger_on(nest) else Point {})
    }),
  }
}

pub fn Poses.of(self, nest: Size) -> Pose { @drawn[nest] }

pub fn Poses.glide_toward(edit self, goals: Poses, elapsed: F64) {
  share = 1.0 - (-18.0 * elapsed).exp()
  for nest, goal in goals.drawn { @drawn[nest] += (goal - @drawn[nest]) * share }
}

// A fresh egg grows from a speck in the basket.
pub fn Poses.start_fresh(edit self, nest: Size) {
  @drawn[nest] = Pose { ..layout.pose(:basket, nest), radius: 1.0 }
}

// A game's eggs grow from half their size, where they lie.
pub fn Poses.halved(self) -> Poses {
  Poses { drawn: @drawn.map(pose => Pose { ..pose, radius: pose.radius / 2.0 }) }
}
