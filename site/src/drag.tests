import ./piece { Piece }
import ./pond { X, Y }

// With this, 20 pixels are 200 units.
const pixel = 10.0

fn line(x: X, y: Y, to_x: X, to_y: Y) -> Piece {
  Piece.of([[Point { x, y }, Point { x: to_x, y: to_y }]])
}

// A diagonal, two level lines that overlap, one just below those, and a dot.
fn scene(selected: [Int]) -> Collage {
  pieces: List<Piece> = [
    line(2000, 2000, 6000, 5000),
    line(1000, 7000, 9000, 7000),
    line(3000, 7000, 12_000, 7000),
    line(1000, 7300, 9000, 7300),
    Piece.of([[Point { x: 14_000, y: 1000 }]]),
  ]
  Collage { pieces, selected: Set.of(selected) }
}

fn dragged(take start: Collage, from: (Int, Int), to: (Int, Int)) -> Collage {
  var drag = Drag(start, Spot { x: F64(from.0), y: F64(from.1) }, pixel)
  drag.to = Spot { x: F64(to.0), y: F64(to.1) }
  drag.outcome()
}

fn pressed(selected: [Int], x: Int, y: Int) -> List<Int> {
  after = dragged(scene(selected), (x, y), (x, y))
  expect after.pieces == scene([]).pieces
  after.selected.keys()
}

test pressed {
  // The nearest line, within reach of its side or its end, and the newest in a tie.
  [], 2000, 6800     => [1]
  [], 2000, 6799     => []
  [], 2000, 7149     => [1]
  [], 2000, 7150     => [3]
  [], 4321, 6937     => [2]
  [], 12_200, 7000   => [2]
  [], 12_150, 7150   => []
  [], 14_100, 1100   => [4]

  // The selection stays if that piece is in it, or if the press is in its frame and near no line.
  [0, 3], 2000, 7300 => [0, 3]
  [0, 3], 7000, 3000 => [0, 3]
  [0, 3], 2000, 7000 => [1]
  [1], 4000, 7000    => [2]
  [0], 5500, 2500    => [0]
  [0], 6300, 3000    => []
}

test "a box selects what's wholly inside it, whichever way it's dragged, and moves nothing" {
  (from, to) =
    each(((500, 500), (9000, 8000)), ((9000, 8000), (-900, -900)), ((9000, 500), (0, 9000)))
  after = dragged(scene([4]), from, to)
  expect after.selected.keys() == [0, 1, 3] and after.pieces == scene([]).pieces
}

test "a selection reaches the edge even if it's held from just outside its lines" {
  after = dragged(scene([]), (12_150, 7000), (16_150, 7000))
  expect after.pieces[2].lines() == line(7000, 7000, 16_000, 7000).lines()
}

test "each handle resizes in proportion, from the opposite corner" {
  (from, to, expected) = each(
    ((6080, 5080), (10_080, 8080), line(2000, 2000, 10_000, 8000)),
    ((1920, 1920), (3920, 3420), line(4000, 3500, 6000, 5000)),
    ((6080, 1920), (7080, 1170), line(2000, 1250, 7000, 5000)),
    ((1920, 5080), (920, 5830), line(1000, 2000, 6000, 5750)),

    // These go off the diagonal, past the opposite corner, and far off the water.
    ((6080, 5080), (6380, 4680), line(2000, 2000, 6000, 5000)),
    ((6080, 5080), (0, 0), line(2000, 2000, 4000, 3500)),
    ((6080, 5080), (90_000, 90_000), line(2000, 0, 15_333, 10_000)),
  )
  expect dragged(scene([0]), from, to).pieces[0].lines() == expected.lines()
}

test "a short line can still be moved, though its handles are all round it" {
  start = Collage { pieces: [line(5000, 5000, 5060, 5000)], selected: Set.of([0]) }
  after = dragged(start, (5060, 5020), (6060, 5020))
  expect after.pieces[0].lines() == line(6000, 5000, 6060, 5000).lines()
}
