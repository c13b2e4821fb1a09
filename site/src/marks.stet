// Line is measured in marks, which are spaced evenly along each stroke. This file places them, and
// says when a ring covers one.
import ./pond { Point, Stroke }
import ./rings { Ring }

// A ring covers a mark only if it passes within this many units, which is about a pixel and a half.
pub const tolerance = 20

// A direction is a vector of about this length.
pub const direction_length = 100

pub type Component = Int where -direction_length <= it <= direction_length

// Marks that share a square of this size, and run the same way, count as one.
const cell_size = 32

// A mark is on a corner if cutting straight past it takes no more than this share of the distance.
const corner_shortcut = 0.95

// `dx` and `dy` say which way the line runs here. For a dot or a corner, both are zero.
pub data Mark { place: Point, dx: Component, dy: Component }

pub fn Mark.is_point(self) -> Bool { @dx == 0 and @dy == 0 }
pub fn Mark.angle(self) -> F64 { F64(@dy).atan2(F64(@dx)) }

// Whether the ring passes through the mark and runs the same way, to within about 17 degrees. A
// ring that only crosses a line doesn't draw it.
pub fn covers(ring: Ring, mark: Mark) -> Bool {
  x = mark.place.x - ring.center.x
  y = mark.place.y - ring.center.y
  (inner, outer) = (ring.radius - tolerance, ring.radius + tolerance)
  inner * inner <= x * x + y * y <= outer * outer
    and 10 * (x * mark.dx + y * mark.dy).abs() <= 3 * ring.radius * direction_length
}

pub fn length_of(stroke: [Point]) -> F64 {
  var length = 0.0
  for i in 1..stroke.size { length += stroke[i - 1].distance_to(stroke[i]) }
  length
}

pub fn marks_of(sketch: [Stroke], spacing: F64) -> List<Mark> {
  var marks = List<Mark>()
  for stroke in sketch {
    places = spaced_along(stroke, spacing)
    for i, place in places {
      // Looking two marks each way smooths out the shake of a hand.
      marks.push(mark_at(place, places[max(i - 2, 0)], places[min(i + 2, places.size - 1)]))
    }
  }

  without_repeats(marks)
}

// A line that's drawn over itself is still one line. Lines that cross both keep their marks.
fn without_repeats(marks: [Mark]) -> List<Mark> {
  var seen = Set<(Int, Int, Int)>(), kept = List<Mark>()
  for mark in marks {
    cell = (Int(mark.place.x) / cell_size, Int(mark.place.y) / cell_size, mark.slant())
    if not seen.has(cell) { kept.push(mark) }
    seen.add(cell)
  }

  kept
}

// Which of four ways the line runs, whichever end it was drawn from. A point has a fifth.
fn Mark.slant(self) -> Int {
  if @is_point() { return 4 }
  (@angle().to_degrees() / 45.0).round().to_int_clamped().floor_mod(4)
}

fn spaced_along(stroke: [Point], spacing: F64) -> List<Point> {
  first = stroke.first() else return []
  var places: List<Point> = [first]
  var next = spacing
  for i in 1..stroke.size {
    (from, to) = (stroke[i - 1], stroke[i])
    length = from.distance_to(to)
    while next <= length {
      places.push(between(from, to, next / length))
      next += spacing
    }

    next -= length
  }

  places
}

fn between(from: Point, to: Point, share: F64) -> Point {
  pond.nearest_point(
    F64(from.x) + F64(to.x - from.x) * share,
    F64(from.y) + F64(to.y - from.y) * share,
  )
}

fn mark_at(place: Point, behind: Point, ahead: Point) -> Mark {
  length = behind.distance_to(ahead)
  if length <= corner_shortcut * (behind.distance_to(place) + place.distance_to(ahead)) {
    return Mark { place, dx: 0, dy: 0 }
  }

  dx = component(F64(ahead.x - behind.x) / length)
  dy = component(F64(ahead.y - behind.y) / length)
  Mark { place, dx, dy }
}

fn component(share: F64) -> Component {
  (share * F64(direction_length)).round().to_int_clamped(-direction_length, direction_length)
}
