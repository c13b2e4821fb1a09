import ./sketches { at }

test "marks are evenly spaced, however the pen's points were" {
  marks = marks_of([[at(0, 0), at(30, 0), at(30, 0), at(35, 0), at(210, 0)]], 50.0)
  expect marks.map(mark => Int(mark.place.x)) == [0, 50, 100, 150, 200]
  expect marks.all(mark => mark.dx == 100 and mark.dy == 0)
}

test "marks follow a corner, and don't bridge the gap between strokes" {
  marks = marks_of([[at(0, 0), at(70, 0), at(70, 90)], [at(900, 900), at(870, 940)]], 50.0)
  places = marks.map(mark => mark.place)
  expect places == [at(0, 0), at(50, 0), at(70, 30), at(70, 80), at(900, 900), at(870, 940)]
  expect marks.last() == Mark { place: at(870, 940), dx: -60, dy: 80 }
}

test "a tap is one mark with no direction, which a ring from any side covers" {
  dot = Mark { place: at(1000, 1000), dx: 0, dy: 0 }
  expect marks_of([[at(1000, 1000)], []], 50.0) == [dot]
  expect covers(Ring { center: at(1300, 1400), radius: 500 }, dot)
}

test "a ring covers a line that it runs along, but not one that it misses or crosses" {
  level = Mark { place: at(5000, 5000), dx: 100, dy: 0 }
  below = at(5000, 6000)
  expect covers(Ring { center: below, radius: 980 }, level)
  expect covers(Ring { center: below, radius: 1020 }, level)
  expect not covers(Ring { center: below, radius: 979 }, level)
  expect not covers(Ring { center: below, radius: 1021 }, level)

  // These pass right through it, at 16, 20 and 90 degrees.
  expect covers(Ring { center: at(5280, 5960), radius: 1000 }, level)
  expect not covers(Ring { center: at(5342, 5940), radius: 1000 }, level)
  expect not covers(Ring { center: at(6000, 5000), radius: 1000 }, level)
}

test "a sharp corner has no direction, so it needs no tiny ring of its own" {
  marks = marks_of([[at(0, 0), at(300, 0), at(300, 300)]], 50.0)
  expect marks.filter(mark => mark.is_point()).map(mark => mark.place)
    == [at(250, 0), at(300, 0), at(300, 50)]
}

test "going back over a line adds no marks, but crossing it does" {
  across = [at(0, 100), at(200, 100)]
  expect marks_of([across, across.reversed(), across], 50.0) == marks_of([across], 50.0)
  expect marks_of([across, [at(100, 0), at(100, 200)]], 50.0).size == 10
}

// The distance from a place to the nearest point of a stroke.
fn distance_from(place: Point, stroke: [Point]) -> F64 {
  var nearest = place.distance_to(stroke[0])
  for i in 1..stroke.size {
    (x, y) = (F64(place.x - stroke[i - 1].x), F64(place.y - stroke[i - 1].y))
    (dx, dy) = (F64(stroke[i].x - stroke[i - 1].x), F64(stroke[i].y - stroke[i - 1].y))
    share = ((x * dx + y * dy) / max(dx * dx + dy * dy, 1.0)).clamp(0.0, 1.0)
    nearest = min(nearest, (x - share * dx).hypot(y - share * dy))
  }

  nearest
}

type ShortStroke = List<Point> where 1 <= it.size <= 4
type SmallSketch = List<ShortStroke> where it.size <= 3

test "every mark is on the sketch, and no part of the sketch is far from a mark" (
  strokes: SmallSketch,
) {
  marks = marks_of(strokes.map(stroke => stroke), 50.0)
  for mark in marks {
    expect strokes.any(stroke => distance_from(mark.place, stroke) < 0.71)
  }

  for stroke in strokes {
    for i, to in stroke {
      from = stroke[max(i - 1, 0)]
      for part in 0..=16 {
        place = at(from.x + (to.x - from.x) * part / 16, from.y + (to.y - from.y) * part / 16)

        // It's within a spacing of a mark, which may have given way to another in its square.
        expect marks.any(mark => mark.place.distance_to(place) < 50.0 + 46.0)
      }
    }
  }
}

test "the marks of a straight line run along it" (from: Point, to: Point) {
  (x, y) = (F64(to.x - from.x), F64(to.y - from.y))
  for mark in marks_of([[from, to]], 50.0) {
    if x.hypot(y) >= 50.0 {
      expect (F64(mark.dx) * x + F64(mark.dy) * y) / x.hypot(y) > 99.0
    }
  }
}
