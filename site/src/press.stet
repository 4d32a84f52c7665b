// A finger that's down, and has done no more than skid. For that long, it's a touch or a tap.
import ./point { Point }

// A skid is shorter than either of these. They're generous, because a tap that counted as a twirl
// would look just like a hard egg starting again. The scene's units shrink with the screen, and a
// finger doesn't.
const skid_units = 20.0
const skid_pixels = 19.0

// A finger may skid about the point where it last came to rest. It may also skid about the point
// where it landed, until it first strays from there.
pub data Press { rested_at: Point, landed_at: Point? = none }

// Returns none if the move is more than a skid. A CSS pixel is `pixel` of the scene's units.
pub fn Press.moved_to(self, to: Point, pixel: F64) -> Press? {
  // Any screen allows a skid of 19 pixels, and of 20 of the scene's units.
  spec distance = @rested_at.distance_to(to)
  claim if distance < 19.0 * pixel or distance < 20.0 { result is not none }

  if @landed_at is some(from) and is_skid(from, to, pixel) { return self }
  if is_skid(@rested_at, to, pixel) { Press { rested_at: @rested_at } } else { none }
}

fn is_skid(from: Point, to: Point, pixel: F64) -> Bool {
  distance = from.distance_to(to)
  distance < skid_units or distance < skid_pixels * pixel
}
