import ./figures { Figure }
import ./pond { Point, X, Y }
import ./sketches { Span, pairs_of, span_of }

fn text(typed: Str) -> Piece {
  (words, sketch) = lettering.lay_out(typed)
  Piece.of(sketch, words)
}

fn figure(it: Figure) -> Piece { Piece.of(it.sketch()) }

fn all_of(pieces: [Piece]) -> Collage {
  Collage { pieces, selected: Set.of(List.filled_by(pieces.size, i => Int(i))) }
}

fn selected_span(collage: Collage) -> Span {
  span_of(pairs_of(piece.lines_of(collage.selection())))
}

fn tall(collage: Collage) -> Int { selected_span(collage).bottom - selected_span(collage).top }

test "a heart stops at the edge, and is pushed inward as it grows, until it spans the water" {
  var heart = all_of([figure(:heart)])
  heart.move(8000, 0)
  expect selected_span(heart) == Span(8854, 16_000, 1750, 8500)
  for _ in 0..2 { heart.resize(larger, center) }
  expect selected_span(heart) == Span(5413, 16_000, 0, 10_000)
  before = heart
  heart.resize(larger, center)
  heart.move(100, each(100, -100))
  expect heart == before
}

test "shrinking stops at letters a tenth of the water's height, or a side that's a fifth of it" {
  var word = all_of([text("BIRTHDAY")]), star = all_of([figure(:star)])
  for expected in [1730, 1384, 1107, 1000, 1000] {
    word.resize(smaller, center)
    expect (tall(word) - expected).abs() <= 1
  }

  for _ in 0..9 { star.resize(smaller, center) }
  expect selected_span(star) == Span(7000, 9000, 3921, 5829)
}

test "the smallest text stops a group from shrinking, and what's already smaller stays" {
  var both = all_of([text("SAM"), text("BIRTHDAY")])
  both.resize(0, center)
  both.selected = Set.of([1])
  expect tall(both) == 1000
  dash = Piece.of([[Point { x: 100, y: 100 }, Point { x: 700, y: 100 }]])
  before = all_of([each(text("WWWWWWWWWWWW"), dash)])
  var after = copy before
  after.resize(smaller, center)
  expect after == before
}

test "resizing a fish two hundred times leaves every point where it began" {
  var fish = all_of([figure(:fish)])
  fish.resize(each(fine, 777_777), center)
  before = fish.pieces[0].lines()
  for _ in 0..20 {
    for factor in [smaller, larger] {
      for _ in 0..5 { fish.resize(factor, center) }
    }
  }

  for i, stroke in fish.pieces[0].lines() {
    for j, point in stroke { expect point.distance_to(before[i][j]) < 2.0 }
  }
}

test "a dot alone has no size to change, and two can be pulled apart any number of times" {
  var dots = all_of([Piece.of([[Point { x: 0, y: 0 }]]), Piece.of([[Point { x: 1, y: 0 }]])])
  for _ in 0..20 {
    dots.selected = Set.of([0, 1])
    dots.resize(Int.max_value(), center)
    expect selected_span(dots) == Span(0, 16_000, 0, 0)
    dots.selected = Set.of([1])
    before = dots
    for factor in [larger, smaller, Int.max_value()] { dots.resize(factor, center) }
    expect dots == before
    dots.move(-15_999, 0)
  }
}

type Factor = Int where -fine <= it <= 5 * fine
type Step = select(Bool, Bool, Bool, Bool) | move(i16, i16) | resize(Factor, Anchor)

fn points_of(collage: Collage) -> List<(F64, F64)> {
  lines = piece.lines_of(collage.selection())
  lines.flat_map(line => line.map(point => (F64(point.x), F64(point.y))))
}

// Where the frame's left and top go, and its factor, by plain numbers. A resize stops when the
// letters are 1,000 high, the longer side is 2,000 or the frame spans the water, and what's already
// smaller doesn't shrink. The anchor stays put, and then the frame is pushed back onto the water.
fn plain_step(collage: Collage, step: Step, letters: F64?) -> (F64, F64, F64) {
  Span { left, right, top, bottom } = selected_span(collage)
  (width, height) = (F64(right - left), F64(bottom - top))
  var factor = 1.0, x = F64(left), y = F64(top)
  if step is :move(across, down) { (x, y) = (x + F64(across), y + F64(down)) }
  if step is :resize(wanted, anchor) {
    least = min(max(2000.0 / max(width, height), 1000.0 / (letters else 1e9)), 1.0)
    factor = (F64(wanted) / 1e6).clamp(least, min(16_000.0 / width, 10_000.0 / height))
    x += width * (1.0 - factor) * F64(anchor.across) / 2.0
    y += height * (1.0 - factor) * F64(anchor.down) / 2.0
  }

  (
    max(min(x, 16_000.0 - width * factor), 0.0),
    max(min(y, 10_000.0 - height * factor), 0.0),
    factor,
  )
}

test "any moves and resizes take every selected point where plain geometry does" (
  steps: List<Step>,
) {
  level = Piece.of([[Point { x: 500, y: 9000 }, Point { x: 15_000, y: 9000 }]])
  var collage = all_of([text("HI"), figure(:star), level, figure(:umbrella)])
  for step in steps {
    if step is :select(a, b, c, d) {
      if a or b or c or d {
        collage.selected = Set.of([0, 1, 2, 3].filter(i => [a, b, c, d][i]))
      }

      continue
    }

    before = collage
    letters = if before.selected.has(0) { F64(tall(all_of([before.pieces[0]]))) } else { none }
    (x, y, factor) = plain_step(before, step, letters)
    if step is :move(across, down) { collage.move(across, down) }
    if step is :resize(wanted, anchor) { collage.resize(wanted, anchor) }
    Span { left, top, .. } = selected_span(before)
    (from, to) = (points_of(before), points_of(collage))
    for i, point in from {
      expect to[i].0.is_near(x + (point.0 - F64(left)) * factor, 20.0)
      expect to[i].1.is_near(y + (point.1 - F64(top)) * factor, 20.0)
    }

    for i in 0..4 {
      expect before.selected.has(i) or collage.pieces[i] == before.pieces[i]
    }
  }
}

fn retyped(take collage: Collage, typed: Str) -> Collage {
  var after = collage
  (words, sketch) = lettering.lay_out(typed)
  after.type_text(words, sketch)
  after
}

test "a retyped text keeps its center and letters, is pushed in if need be, and shrinks last" {
  var word = all_of([text("LI")])
  word.resize(fine / 2, center)
  word.move(6000, -1000)
  expect selected_span(word) == Span(13_181, 14_819, 2950, 5050)

  // An H is 6 wide and a gap is 2.6, and these letters have 210 units to each of those.
  expect selected_span(retyped(word, "H")) == Span(13_370, 14_630, 2950, 5050)
  expect selected_span(retyped(word, "HHH")) == Span(11_128, 16_000, 2950, 5050)
  expect selected_span(retyped(word, "HHHHHHHHHHHH")) == Span(0, 16_000, 3205, 4795)
  expect selected_span(retyped(word, "IIIIIII IIIIIII IIIIIII")) == Span(12_362, 15_638, 0, 8400)
  expect retyped(word, " li ") == word and retyped(word, " ").pieces.is_empty()
}

test "typing adds a new text, unless one text is selected alone" {
  pieces: List<Piece> = [text("A"), figure(:heart), text("B")]
  chosen: List<Int> = each([], [1], [0, 1], [0, 2])
  before = Collage { pieces, selected: Set.of(chosen) }
  expect retyped(before, "C") == Collage { pieces: pieces + [text("C")], selected: Set.of([3]) }
  expect retyped(before, "") == before
}
