// A short way to write down the strokes of letters and figures.
//
// An outline is strokes with "|" between them, and a stroke is points such as "0,10 3,0". A point
// such as "~6,0" is a corner that's rounded off, all the way from the point before to the one
// after.
import ./pond { Sketch }

const steps_per_curve = 8

// Where an outline's origin goes on the pond, and how many units each of its own becomes.
pub data Placement { left: F64, top: F64, scale: F64 }

data Vector { x: F64, y: F64 }
Vector is vector

pub fn trace(outline: Str, placement: Placement) -> Sketch {
  outline.split('|').list().map(stroke => {
    vectors_of(stroke).map(vector => {
      pond.nearest_point(
        placement.left + vector.x * placement.scale,
        placement.top + vector.y * placement.scale,
      )
    })
  })
}

// How far the outline reaches to the right of its origin.
pub fn width_of(outline: Str) -> F64 {
  var width = 0.0
  for stroke in outline.split('|') {
    for vector in vectors_of(stroke) { width = max(width, vector.x) }
  }

  width
}

// How far below its origin the outline's highest and lowest points are.
pub fn top_and_foot_of(outline: Str) -> (F64, F64) {
  heights = outline.split('|').list().flat_map(vectors_of).map(vector => vector.y)
  (heights.min() else 0.0, heights.max() else 0.0)
}

fn vectors_of(stroke: Str) -> List<Vector> {
  words = stroke.trim().split(' ').list()
  var vectors = List<Vector>()
  for i, word in words {
    if word.strip_prefix("~") is some(corner) {
      vectors.extend(curve(parse(words[i - 1]), parse(corner), parse(words[i + 1])))
    } else {
      vectors.push(parse(word))
    }
  }

  vectors
}

fn parse(word: Str) -> Vector {
  (x, some(y)) = word.cut(',') else panic("an outline has a point with no comma")
  Vector { x: number(x), y: number(y) }
}

fn number(text: Str) -> F64 { text.to_float() else panic("an outline has a bad number") }

// The points between the ends of a quarter of an ellipse.
fn curve(from: Vector, corner: Vector, to: Vector) -> List<Vector> {
  List.filled_by(steps_per_curve - 1, i => {
    angle = (90.0 * F64(i + 1) / F64(steps_per_curve)).to_radians()
    corner + (from - corner) * (1.0 - angle.sin()) + (to - corner) * (1.0 - angle.cos())
  })
}

test "a rounded square corner is a quarter of a circle" {
  [arc, dot] = trace("0,0 ~10,0 10,10 | 2,3", Placement { left: 500.0, top: 100.0, scale: 100.0 })
    else panic("there should be two strokes")
  center = pond.Point { x: 500, y: 1100 }
  expect arc.size == 9 and arc.all(point => point.distance_to(center).is_near(1000.0, 1.0))
  expect dot == [pond.Point { x: 700, y: 400 }]
}
