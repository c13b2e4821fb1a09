// The puddle, and what can be drawn on it. Lengths are whole units, each a small part of a pixel,
// so that the rules are exact and don't depend on the size of the screen.

pub const width = 16_000
pub const height = 10_000

pub type X = Int where 0 <= it <= width
pub type Y = Int where 0 <= it <= height

pub data Point { x: X, y: Y }

// The path of the pen from when it's put down until it's lifted. One point makes a dot.
pub type Stroke = List<Point>
pub type Sketch = List<Stroke>

// The place on the water that's closest to these coordinates.
pub fn nearest_point(x: F64, y: F64) -> Point {
  Point { x: x.round().to_int_clamped(0, width), y: y.round().to_int_clamped(0, height) }
}

pub fn Point.distance_to(self, other: Point) -> F64 { F64(other.x - @x).hypot(F64(other.y - @y)) }

// The distance to the nearest place between two others.
pub fn Point.distance_to_line(self, from: Point, to: Point) -> F64 {
  if from == to { return @distance_to(to) }
  (dx, dy, x, y) = (F64(to.x - from.x), F64(to.y - from.y), F64(@x - from.x), F64(@y - from.y))
  share = ((x * dx + y * dy) / (dx * dx + dy * dy)).clamp(0.0, 1.0)
  (x - share * dx).hypot(y - share * dy)
}

// This is none if it would be off the water.
pub fn Point.moved(self, distance: F64, angle: F64) -> Point? {
  x = try (F64(@x) + distance * angle.cos()).round().to_int(0, width)
  y = try (F64(@y) + distance * angle.sin()).round().to_int(0, height)
  Point { x, y }
}

expect Point { x: 9, y: 9 }.moved(5.0, 0.0) == Point { x: 14, y: 9 }
expect Point { x: 9, y: 9 }.moved(-10.0, 0.0) is none
expect nearest_point(10.4, 19.6) == Point { x: 10, y: 20 }
expect nearest_point(-5.0, 1e9) == Point { x: 0, y: 10_000 }
expect Point { x: 1, y: 1 }.distance_to(Point { x: 4, y: 5 }) == 5.0
