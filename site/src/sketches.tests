// Sketches and measures of them that the tests share. Nothing here opens a page.
import ./figures { Figure }
import ./lettering
import ./pond { Point, Sketch, Stroke }

// What the page should open with.
pub const sample: List<Sketch> = [
  Figure.umbrella.sketch(), lettering.write("rain"), Figure.fish.sketch(),
]

pub fn at(x: pond.X, y: pond.Y) -> Point { Point { x, y } }

// A sketch of one dot for each of these places, which are in thousands across.
pub fn dots_at(places: [Int]) -> List<Sketch> { places.map(x => [[at(1000 * x, 5000)]]) }

// Strokes whose points are plain pairs, which are short to write.
pub type Pairs = List<List<(Int, Int)>>

pub fn pairs_of(strokes: [Stroke]) -> Pairs {
  strokes.map(stroke => stroke.map(point => (Int(point.x), Int(point.y))))
}

pub data Span { left: Int, right: Int, top: Int, bottom: Int }

pub fn Span.new(left: Int, right: Int, top: Int, bottom: Int) -> Span {
  Span { left, right, top, bottom }
}

pub fn span_of(strokes: [List<(Int, Int)>]) -> Span {
  points = strokes.flat_map(stroke => stroke)
  (xs, ys) = (points.map(point => point.0).sorted(), points.map(point => point.1).sorted())
  Span { left: xs[0], right: xs[xs.size - 1], top: ys[0], bottom: ys[ys.size - 1] }
}

// Places and sizes have to be right to within 20 units.
fn is_about(found: Int, expected: Int) -> Bool { (found - expected).abs() <= 20 }

pub fn Span.is_across(self, left: Int, right: Int) -> Bool {
  is_about(@left, left) and is_about(@right, right)
}

pub fn Span.is_down(self, top: Int, bottom: Int) -> Bool {
  is_about(@top, top) and is_about(@bottom, bottom)
}

pub fn Span.is_tall(self, height: Int) -> Bool { is_about(@bottom - @top, height) }
