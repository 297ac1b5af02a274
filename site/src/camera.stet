// Turns places in space into places on a canvas. There's no perspective, so a tube's outline is
// exactly a thick line with round ends.
import ./sculpture { Tube }
import ./vector { Vector }

// A three-quarter view from slightly above shows both of each pair of legs.
pub const usual_turn = 0.52
const tilt = 0.2

// A place on the canvas, in pixels from its top left corner.
pub data Point { x: F64 = 0.0, y: F64 = 0.0 }
pub Point is vector

pub fn Point.length(self) -> F64 { @x.hypot(@y) }

pub data Frame { width: F64, height: F64, margin: F64 }

// `scale` is in pixels to the centimeter, and `origin` is where the origin of space is drawn.
pub data Camera { right: Vector, upward: Vector, nearer: Vector, scale: F64, origin: Point }

pub fn Camera.new(turn: F64) -> Camera {
  right = Vector { x: turn.cos(), z: turn.sin() }
  nearer = Vector { x: -turn.sin() * tilt.cos(), y: tilt.sin(), z: turn.cos() * tilt.cos() }
  Camera { right, upward: nearer.cross(right), nearer, scale: 1.0, origin: Point {} }
}

pub fn Camera.project(self, place: Vector) -> Point {
  @origin + Point { x: place.dot(@right), y: -place.dot(@upward) } * @scale
}

pub fn Camera.depth(self, place: Vector) -> F64 { place.dot(@nearer) }

// Zooms and pans so that the tubes fill the frame, but to no more than `largest_scale`.
pub fn Camera.framing(self, tubes: [Tube], frame: Frame, largest_scale: F64) -> Camera {
  plain = Camera { ..self, scale: 1.0, origin: Point {} }
  var low = Point { x: F64.max_value(), y: F64.max_value() }, high = low * -1.0
  for tube in tubes {
    for place in tube.spine {
      point = plain.project(place)
      low = Point { x: min(low.x, point.x - tube.radius), y: min(low.y, point.y - tube.radius) }
      high = Point { x: max(high.x, point.x + tube.radius), y: max(high.y, point.y + tube.radius) }
    }
  }

  across = (frame.width - 2.0 * frame.margin) / (high.x - low.x)
  downward = (frame.height - 2.0 * frame.margin) / (high.y - low.y)
  scale = min(largest_scale, min(across, downward))
  middle = Point { x: frame.width / 2.0, y: frame.height / 2.0 }
  Camera { ..self, scale, origin: middle - (low + high) * (scale / 2.0) }
}
