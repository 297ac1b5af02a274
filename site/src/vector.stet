// A position or a direction in space. x runs from nose to tail, y is up, and z points out of the
// creature's left side.
pub data Vector { x: F64 = 0.0, y: F64 = 0.0, z: F64 = 0.0 }
pub Vector is vector

pub const forward = Vector { x: -1.0 }
pub const back = Vector { x: 1.0 }
pub const up = Vector { y: 1.0 }
pub const leftward = Vector { z: 1.0 }

pub fn toward(x: F64, y: F64, z: F64 = 0.0) -> Vector { Vector { x, y, z }.unit() }

pub fn Vector.dot(self, other: Vector) -> F64 { @x * other.x + @y * other.y + @z * other.z }

pub fn Vector.cross(self, other: Vector) -> Vector {
  Vector {
    x: @y * other.z - @z * other.y,
    y: @z * other.x - @x * other.z,
    z: @x * other.y - @y * other.x,
  }
}

pub fn Vector.length(self) -> F64 { @dot(self).sqrt() }

pub fn Vector.unit(self) -> Vector {
  if @length() == 0.0 { self } else { self / @length() }
}

// The direction nearest to this one that's at right angles to `axis`, which is a unit vector.
pub fn Vector.square_to(self, axis: Vector) -> Vector { (self - axis * @dot(axis)).unit() }
