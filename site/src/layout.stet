// Where things are in the scene, which is seen from above.
import ./kitchen { Kitchen }
import ./piece { Place, Spot }
import ./point { Point }

pub const width = 760.0
pub const height = 600.0

pub const spring_center = Point { x: 256.0, y: 158.0 }
pub const spring_half_width = 212.0
pub const spring_half_height = 118.0
pub const spout = Point { x: 92.0, y: 118.0 }

pub const basket_center = Point { x: 626.0, y: 160.0 }
pub const basket_radius = 108.0

pub const board_top = 322.0

// The ring that's cut into the board round each spot.
pub const ring_radius = 98.0

pub fn spot_center(spot: Spot) -> Point { Point { x: 148.0 + 232.0 * F64(Int(spot)), y: 438.0 } }

// Where an egg is drawn, and half of its width.
pub data Pose { center: Point, radius: F64 }
pub Pose is vector

// Each egg has a place of its own in the basket and in the spring, in two rows of three. A served
// egg isn't in the scene at all.
pub fn pose(place: Place, nest: Size, pointer: Point = Point {}) -> Pose {
  column = F64(nest % 3 - 1)
  is_near_row = nest < 3
  match place {
    :basket | :served => {
      offset = Point { x: 58.0 * column, y: if is_near_row { 36.0 } else { -30.0 } }
      Pose { center: basket_center + offset, radius: 25.0 }
    }
    :spring => {
      offset = Point { x: 104.0 * column + 10.0, y: if is_near_row { 42.0 } else { -52.0 } }
      Pose { center: spring_center + offset, radius: 27.0 }
    }
    :board(spot) => Pose { center: spot_center(spot), radius: 58.0 }
    :carried => Pose { center: pointer, radius: 46.0 }
  }
}

// An egg on the board can be pressed anywhere in its ring, and the others a little outside their
// shells, which are small for a finger.
pub fn nest_under(kitchen: Kitchen, point: Point) -> Size? {
  var nearest: Size? = none, nearest_distance = F64.infinity()
  for nest, piece in kitchen.pieces {
    // A press on an empty nest isn't for its neighbor, or a double click would move two eggs.
    if piece.place == :basket and nest != nearest_nest(kitchen, point) { continue }

    distance = pose(piece.place, nest).center.distance_to(point)
    limit = if piece.is_on_board() { ring_radius + 8.0 } else { 46.0 }
    if piece.place is not :carried | :served and distance < min(limit, nearest_distance) {
      nearest = nest
      nearest_distance = distance
    }
  }

  nearest
}

fn nearest_nest(kitchen: Kitchen, point: Point) -> Size? {
  nests = List.filled_by(kitchen.pieces.size, nest => nest)
  nests.min_by(nest => pose(:basket, nest).center.distance_to(point))
}

pub fn is_in_scene(point: Point) -> Bool { 0.0 <= point.x <= width and 0.0 <= point.y <= height }

// Where an egg lands if it's let go at a point.
pub fn place_under(point: Point) -> Place? {
  if not is_in_scene(point) { return none }
  if point.y >= board_top {
    return :board(try Spot.all.min_by(spot => (spot_center(spot).x - point.x).abs()))
  }

  if basket_center.distance_to(point) < basket_radius + 10.0 { return :basket }
  offset = point - spring_center
  if (offset.x / spring_half_width).hypot(offset.y / spring_half_height) < 1.1 {
    :spring
  } else {
    none
  }
}
