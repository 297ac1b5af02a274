// Turns places in space into places on a canvas. There's no perspective, so a tube's outline is
// exactly a thick line with round ends.
import ./sculpture { Tube }
import ./vector { Vector }

// A three-quarter view from slightly above shows both of each pair of legs.
pub const usual_turn = 0.52
const tilt = 0.2

// A place on the canvas, in pixels from its top left corner.
pub data Point { x: F64 = 0.0, y: F64 = 0.0 }
pub Point is vector

pub fn Point.length(self) -> F64 { @dot(self).sqrt() }

pub fn Point.dot(self, other: Point) -> F64 { @x * other.x + @y * other.y }

pub fn Point.unit(self) -> Point {
  if @length() == 0.0 { self } else { self / @length() }
}

pub data Frame { width: F64, height: F64, margin: F64 }

fn Frame.middle(self) -> Point { Point { x: @width / 2.0, y: @height / 2.0 } }

// `scale` is in pixels to the centimeter, and `origin` is where the origin of space is drawn.
pub data Camera { right: Vector, upward: Vector, nearer: Vector, scale: F64, origin: Point }

pub fn Camera.new(turn: F64) -> Camera {
  right = Vector { x: turn.cos(), z: turn.sin() }
  nearer = Vector { x: -turn.sin() * tilt.cos(), y: tilt.sin(), z: turn.cos() * tilt.cos() }
  Camera { right, upward: nearer.cross(right), nearer, scale: 1.0, origin: Point {} }
}

pub fn Camera.project(self, place: Vector) -> Point {
  @origin + Point { x: place.dot(@right), y: -place.dot(@upward) } * @scale
}

pub fn Camera.depth(self, place: Vector) -> F64 { place.dot(@nearer) }

// Zooms and pans so that the tubes fill the frame, but to no more than `largest_scale`.
pub fn Camera.framing(self, tubes: [Tube], frame: Frame, largest_scale: F64) -> Camera {
  (low, high) = Camera { ..self, scale: 1.0, origin: Point {} }.bounds(tubes)
  across = (frame.width - 2.0 * frame.margin) / (high.x - low.x)
  downward = (frame.height - 2.0 * frame.margin) / (high.y - low.y)
  scale = min(largest_scale, min(across, downward))
  Camera { ..self, scale, origin: frame.middle() - (low + high) * (scale / 2.0) }
}

pub fn Camera.zoomed(self, scale: F64, frame: Frame) -> Camera {
  Camera { ..self, scale, origin: frame.middle() + (@origin - frame.middle()) * (scale / @scale) }
}

// Pans as little as it can to bring a tube inside the frame's margins.
pub fn Camera.panned_to(self, tube: Tube, frame: Frame) -> Camera {
  (low, high) = @bounds([tube])
  shift = Point {
    x: max(0.0, frame.margin - low.x) + min(0.0, frame.width - frame.margin - high.x),
    y: max(0.0, frame.margin - low.y) + min(0.0, frame.height - frame.margin - high.y),
  }

  Camera { ..self, origin: @origin + shift }
}

// The top left and bottom right corners of the box round the tubes.
fn Camera.bounds(self, tubes: [Tube]) -> (Point, Point) {
  var low = Point { x: F64.max_value(), y: F64.max_value() }, high = low * -1.0
  for tube in tubes {
    radius = tube.radius * @scale
    for place in tube.spine {
      point = @project(place)
      low = Point { x: min(low.x, point.x - radius), y: min(low.y, point.y - radius) }
      high = Point { x: max(high.x, point.x + radius), y: max(high.y, point.y + radius) }
    }
  }

  (low, high)
}
