pub data Point { x: F64 = 0.0, y: F64 = 0.0 }

pub fn Point.new(x: F64, y: F64) -> Point { Point { x, y } }

pub fn Point.plus(self, other: Point) -> Point { Point(@x + other.x, @y + other.y) }

pub fn Point.minus(self, other: Point) -> Point { Point(@x - other.x, @y - other.y) }

pub fn Point.times(self, factor: F64) -> Point { Point(@x * factor, @y * factor) }

pub fn Point.toward(self, other: Point, share: F64) -> Point {
  Point(mix(@x, other.x, share), mix(@y, other.y, share))
}

// Turns about the origin. With y pointing up, a positive angle is clockwise, as the wheels turn.
pub fn Point.turned(self, angle: F64) -> Point {
  (sin, cos) = (angle.sin(), angle.cos())
  Point(@x * cos + @y * sin, @y * cos - @x * sin)
}

pub fn mix(from: F64, to: F64, share: F64) -> F64 { from + (to - from) * share }
