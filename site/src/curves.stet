// The lines that bubbles follow. Each is a list of points, and is as long as its bubble.
import math { pi }
import ./vector { Vector }

const segments = 40

pub type Line = List<Vector>

fn sampled(point_at: fn(F64) -> Vector) -> Line {
  List.filled_by(segments + 1, i => point_at(F64(i) / F64(segments)))
}

pub fn length_of(line: [Vector]) -> F64 {
  var length = 0.0
  for i in 1..line.size { length += (line[i] - line[i - 1]).length() }

  length
}

// Sets off in a direction, and turns counterclockwise as seen from the left. `turn_at` says how
// many radians it has turned by each fraction of the way.
pub fn winding(start: Vector, direction: Vector, length: F64, turn_at: fn(F64) -> F64) -> Line {
  var line: Line = [start]
  for i in 0..segments {
    turn = turn_at((F64(i) + 0.5) / F64(segments))
    heading = Vector {
      x: direction.x * turn.cos() - direction.y * turn.sin(),
      y: direction.x * turn.sin() + direction.y * turn.cos(),
      z: direction.z,
    }

    line.push(line[i] + heading * (length / F64(segments)))
  }

  line
}

// Goes from one point to another, and bulges to one side by as much as uses up its length.
pub fn arch(start: Vector, end: Vector, side: Vector, length: F64) -> Line {
  var low = 0.0, high = length
  for _ in 0..16 {
    height = (low + high) / 2.0
    if length_of(bulging(start, end, side * height)) > length {
      high = height
    } else {
      low = height
    }
  }

  bulging(start, end, side * low)
}

fn bulging(start: Vector, end: Vector, bulge: Vector) -> Line {
  sampled(t => start + (end - start) * ((1.0 - (pi * t).cos()) / 2.0) + bulge * (pi * t).sin())
}

// A petal that leaves a point and comes back to it. At a `fullness` of 0.5 it's nearly round.
pub fn petal(at: Vector, direction: Vector, across: Vector, fullness: F64, length: F64) -> Line {
  shape = sampled(t => {
    angle = 2.0 * pi * t
    reach = (1.0 - angle.cos()) / 2.0
    direction * reach + across * (fullness * angle.sin() * (0.62 + 0.45 * reach))
  })

  scale = length / length_of(shape)
  shape.map(point => at + point * scale)
}

// A pinch twist is a loop that's too short to have a hole. It curls round its twist like a bean.
pub fn bean(at: Vector, direction: Vector, across: Vector, length: F64) -> Line {
  radius = 3.5
  sampled(t => {
    angle = (t - 0.5) * length / radius
    at + (direction * angle.cos() + across * angle.sin()) * radius
  })
}

// Moves a line to one side, a little more in the middle, as when it's squeezed against another.
pub fn nudged(line: [Vector], by: Vector) -> Line {
  List.filled_by(
    line.size,
    i => line[i] + by * (0.72 + 0.3 * (pi * F64(i) / F64(line.size - 1)).sin()),
  )
}

pub fn point_along(line: [Vector], distance: F64) -> Vector {
  var left = distance
  for i in 1..line.size {
    stride = line[i] - line[i - 1]
    if left < stride.length() { return line[i - 1] + stride.unit() * left }
    left -= stride.length()
  }

  line[line.size - 1]
}

// The portion between two distances from the line's start, with a point every centimeter or so.
pub fn portion(line: [Vector], from: F64, to: F64) -> Line {
  count = (to - from).to_int_clamped(2, 70)
  List.filled_by(count + 1, i => point_along(line, from + (to - from) * F64(i) / F64(count)))
}
