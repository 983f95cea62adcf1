// A point or a direction. x is to the right, y is up, and z is toward the viewer.
pub data Point { x: F64 = 0.0, y: F64 = 0.0, z: F64 = 0.0 }
pub Point is vector

pub fn Point.new(x: F64, y: F64, z: F64) -> Point { Point { x, y, z } }

pub fn Point.dot(self, other: Point) -> F64 { @x * other.x + @y * other.y + @z * other.z }

pub fn Point.length(self) -> F64 { @dot(self).sqrt() }

// A direction of no length stays as it is.
pub fn Point.unit(self) -> Point {
  if @length() == 0.0 { self } else { self / @length() }
}

pub fn Point.cross(self, other: Point) -> Point {
  Point(@y * other.z - @z * other.y, @z * other.x - @x * other.z, @x * other.y - @y * other.x)
}

// A rotation, given by where it takes each axis.
pub data Rotation {
  x: Point = Point { x: 1.0 },
  y: Point = Point { y: 1.0 },
  z: Point = Point { z: 1.0 },
}

pub fn Rotation.apply(self, point: Point) -> Point { @x * point.x + @y * point.y + @z * point.z }

// This rotation, and then another that moves the near side right and down, in radians.
pub fn Rotation.turned(self, right: F64, down: F64) -> Rotation {
  yaw = Rotation {
    x: Point(right.cos(), 0.0, -right.sin()),
    z: Point(right.sin(), 0.0, right.cos()),
  }

  pitch = Rotation { y: Point(0.0, down.cos(), down.sin()), z: Point(0.0, -down.sin(), down.cos()) }
  @then(yaw).then(pitch)
}

// This rotation, and then another that's clockwise in the plane of the screen.
pub fn Rotation.rolled(self, angle: F64) -> Rotation {
  @then(Rotation {
    x: Point(angle.cos(), -angle.sin(), 0.0),
    y: Point(angle.sin(), angle.cos(), 0.0),
  })
}

fn Rotation.then(self, next: Rotation) -> Rotation {
  Rotation { x: next.apply(@x), y: next.apply(@y), z: next.apply(@z) }
}

// Rises gently from 0 at `low` to 1 at `high`.
pub fn ease(value: F64, low: F64, high: F64) -> F64 {
  share = ((value - low) / (high - low)).clamp(0.0, 1.0)
  share * share * (3.0 - 2.0 * share)
}
