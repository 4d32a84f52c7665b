// A position in a drawing, or the step from one to another. y points down.
pub data Point { x: F64 = 0.0, y: F64 = 0.0 }
pub Point is vector

// Angles are in radians, clockwise from straight up, like a clock's hand.
pub fn Point.toward(angle: F64, distance: F64) -> Point {
  Point { x: angle.sin() * distance, y: -angle.cos() * distance }
}

pub fn Point.length(self) -> F64 { @x.hypot(@y) }

pub fn Point.distance_to(self, other: Point) -> F64 { (other - self).length() }
