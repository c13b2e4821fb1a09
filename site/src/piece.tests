import ./figures { Figure }

type Line = List<Point> where not it.is_empty()
type Lines = List<Line> where not it.is_empty()

test "a new piece has just its own lines, and its box touches them on every side" (lines: Lines) {
  piece = Piece.of(lines.map(line => line.list()))
  expect piece.lines() == lines.map(line => line.list())
  (points, box) = (lines.flat_map(line => line.list()), piece.box())
  (xs, ys) = (points.map(point => point.x * fine), points.map(point => point.y * fine))
  expect xs.min() == box.left and xs.max() == box.right
  expect ys.min() == box.top and ys.max() == box.bottom
}

test "a piece can be put anywhere on the water, at any size, and nowhere else" {
  piece = Piece.of([[Point { x: 100, y: 500 }, Point { x: 500, y: 300 }]])
  expect piece.at(15_000 * fine, 9500 * fine, 5 * fine / 2)?.lines()
    == some([[Point { x: 15_000, y: 10_000 }, Point { x: 16_000, y: 9500 }]])
  expect piece.at(15_000 * fine + 1, 0, 5 * fine / 2) is none
  expect piece.at(0, 9500 * fine + 1, 5 * fine / 2) is none
  expect piece.at(-1, 0, fine) is none and piece.at(0, 0, -1) is none
}

test "no numbers make placing a piece panic" (left: Int, top: Int, scale: Int) {
  _ = Piece.of(Figure.star.sketch()).at(left, top, scale)?.lines()
}
