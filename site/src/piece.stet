// A text, a figure or a single stroke, and where it is on the water.
//
// A piece keeps the strokes that it arrived with, and only its place and its one scale ever change.
// So it can't be squashed, and resizing it again and again doesn't wear it down.
import ./lettering { Words }
import ./pond { Point, Sketch, X, Y }

// Places and lengths here are in millionths of the pond's units, and so are scales.
pub const fine = 1_000_000
pub const water_width = pond.width * fine
pub const water_height = pond.height * fine

pub data Box { left: Int, top: Int, right: Int, bottom: Int }

pub const water = Box { left: 0, top: 0, right: water_width, bottom: water_height }

pub fn Box.width(self) -> Int { @right - @left }
pub fn Box.height(self) -> Int { @bottom - @top }
pub fn Box.longer_side(self) -> Int { max(@width(), @height()) }

pub fn Box.joined(self, other: Box) -> Box {
  Box {
    left: min(@left, other.left),
    top: min(@top, other.top),
    right: max(@right, other.right),
    bottom: max(@bottom, other.bottom),
  }
}

pub fn Box.holds(self, other: Box) -> Bool {
  @left <= other.left <= other.right <= @right and @top <= other.top <= other.bottom <= @bottom
}

// `corner`, `width` and `height` are of the least box round the strokes, in the pond's units.
pub type Shape {
  pub readonly strokes: Sketch,
  pub readonly words: Words?,
  pub readonly corner: Point,
  pub readonly width: X,
  pub readonly height: Y,
}
  claim not @strokes.is_empty()
  claim @corner.x + @width <= pond.width and @corner.y + @height <= pond.height
  claim every stroke in @strokes {
    every point in stroke {
      0 <= point.x - @corner.x <= @width and 0 <= point.y - @corner.y <= @height
    }
  }

fn Shape.of(take strokes: Sketch, take words: Words?) -> Shape {
  require not strokes.is_empty() and not strokes[0].is_empty()
  claim result.strokes == strokes and result.words == words

  var least = strokes[0][0], most = strokes[0][0]
  for stroke in strokes {
    for point in stroke {
      least = Point { x: min(least.x, point.x), y: min(least.y, point.y) }
      most = Point { x: max(most.x, point.x), y: max(most.y, point.y) }
    }
  }

  Shape { strokes, words, corner: least, width: most.x - least.x, height: most.y - least.y }
}

// The steps of Undo all share one shape.
pub type Piece {
  pub readonly shape: Frozen<Shape>,
  pub readonly left: Int,
  pub readonly top: Int,
  pub readonly scale: Int,
}
  // All of it is on the water.
  claim @scale >= 0
  claim 0 <= @left and @left + @shape.width * @scale <= water_width
  claim 0 <= @top and @top + @shape.height * @scale <= water_height

// A piece that lies just where its strokes are.
pub fn Piece.of(take strokes: Sketch, take words: Words? = none) -> Piece {
  require not strokes.is_empty() and not strokes[0].is_empty()
  claim result.shape.strokes == strokes and result.shape.words == words

  shape = Shape.of(strokes, words)

  // A dot has no size, so nothing would stop its scale from growing without end.
  scale = if shape.width == 0 and shape.height == 0 { 0 } else { fine }
  Piece { left: shape.corner.x * fine, top: shape.corner.y * fine, scale, shape: Frozen.of(shape) }
}

// The same piece somewhere else, unless any of it would be off the water.
pub fn Piece.at(self, left: Int, top: Int, scale: Int) -> Piece? {
  if not (0 <= left <= water_width and 0 <= top <= water_height and 0 <= scale <= water_width) {
    return none
  }

  if left + @shape.width * scale > water_width or top + @shape.height * scale > water_height {
    return none
  }

  Piece { shape: @shape, left, top, scale }
}

// The same piece, with the corner of `frame` taken to `left` and `top`, and everything in the frame
// scaled from there.
pub fn Piece.carried(self, frame: Box, left: Int, top: Int, factor: Int) -> Piece {
  proved require frame.holds(@box()) and factor >= 0
  proved require 0 <= left and left + frame.width() * factor / fine <= water_width
  proved require 0 <= top and top + frame.height() * factor / fine <= water_height
  claim result.is_carried_from(self, frame, left, top, factor)

  Piece {
    shape: @shape,
    left: left + (@left - frame.left) * factor / fine,
    top: top + (@top - frame.top) * factor / fine,
    scale: @scale * factor / fine,
  }
}

pub spec fn Piece.is_carried_from(
  self,
  before: Piece,
  frame: Box,
  left: Int,
  top: Int,
  factor: Int,
) -> Bool {
  @shape == before.shape
    and @scale == before.scale * factor / fine
    and @left - left == (before.left - frame.left) * factor / fine
    and @top - top == (before.top - frame.top) * factor / fine
}

// The same piece at this scale, and centered on a box. It's pushed inward if it would leave the
// water, and is smaller only if it would fit nowhere.
pub fn Piece.fitted(self, middle_of: Box, wanted: Int) -> Piece {
  require wanted >= 0 and water.holds(middle_of)
  claim result.shape == @shape and result.scale <= wanted

  scale = min(wanted, min(water_width / max(@shape.width, 1), water_height / max(@shape.height, 1)))
  (width, height) = (@shape.width * scale, @shape.height * scale)
  left = ((middle_of.left + middle_of.right - width) / 2).clamp(0, water_width - width)
  top = ((middle_of.top + middle_of.bottom - height) / 2).clamp(0, water_height - height)
  Piece { shape: @shape, left, top, scale }
}

pub fn Piece.box(self) -> Box {
  Box {
    left: @left,
    top: @top,
    right: @left + @shape.width * @scale,
    bottom: @top + @shape.height * @scale,
  }
}

pub fn Piece.lines(self) -> Sketch {
  // Every point of every stroke is there, at the nearest place to where the one scale puts it.
  claim result.size == @shape.strokes.size
  claim every i, stroke in @shape.strokes {
    result[i].size == stroke.size and every j, point in stroke {
      is_nearest(result[i][j].x, @left + (point.x - @shape.corner.x) * @scale)
        and is_nearest(result[i][j].y, @top + (point.y - @shape.corner.y) * @scale)
    }
  }

  @shape.strokes.map(stroke => {
    stroke.map(point => Point {
      x: in_units(@left + (point.x - @shape.corner.x) * @scale),
      y: in_units(@top + (point.y - @shape.corner.y) * @scale),
    })
  })
}

// How far a place is from the piece's nearest line, in the pond's units.
pub fn Piece.distance_to(self, place: Point) -> F64 {
  var least = F64.infinity()
  for stroke in @lines() {
    for i, point in stroke {
      least = min(least, place.distance_to_line(stroke[max(i - 1, 0)], point))
    }
  }

  least
}

spec fn is_nearest(units: Int, exact: Int) -> Bool { 2 * (units * fine - exact).abs() <= fine }

pub fn in_units(length: Int) -> Int { (length + fine / 2) / fine }

pub fn lines_of(pieces: [Piece]) -> Sketch { pieces.flat_map(piece => piece.lines()) }
