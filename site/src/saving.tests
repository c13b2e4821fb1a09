import ./figures { Figure }
import ./pond { Point }

fn reopened(text: Str) -> List<List<Piece>>? { from_saved(try read(text)) }

const one_piece = `{"strokes":"AAEAZAH0AfQBLP_-__8","left":2000000,"top":3000000,"scale":2000000}`

test "pieces come back just as they were" (left: pond.X, top: pond.Y, scale: u16) {
  (words, sketch) = lettering.lay_out("josé, hi")
  pieces = [
    Piece.of(sketch, words),
    Piece.of(Figure.fish.sketch()),
    Piece.of([[Point { x: 7, y: 9 }]]),
  ].map(it => it.at(left * 999_999, top * 999_999, Int(scale) * 17) else it)
  drawings: List<List<Piece>> = [pieces, pieces[1..].list()]
  expect reopened(json.encode(to_saved(drawings))) == drawings
}

test "the saved form never changes" {
  [[only]] = reopened("[[{one_piece}]]") else panic("there should be one piece")
  expect only.lines() == [[Point { x: 2, y: 403 }, Point { x: 802, y: 3 }]]
  text = one_piece.replace(`"left"`, `"words":{"text":"I","letter_height":4200},"left"`)
  expect json.encode(to_saved(reopened("[[{text}]]") else [])) == "[[{text}]]"
}

test "in drawings from before there were pieces, each stroke is one" {
  sketches = [lettering.write("BIRTHDAY"), Figure.umbrella.sketch()]
  drawings = reopened("\"{packing.pack(sketches)}\"") else panic("they should open")
  expect drawings.map(pieces => piece.lines_of(pieces)) == sketches
  expect drawings.map(pieces => Int(pieces.size)) == [15, 3]
  expect reopened("\"{packing.pack([])}\"") == some([]) and reopened("[]") == some([])
}

test "a piece that's damaged or off the water, a blank drawing or a seventh one is refused" {
  expect read("[[{one_piece.replace("__8", "")}]]") is none
  expect read("[[{one_piece.replace(":3000000", ":9700000000")}]]") is none
  expect read("[[{one_piece}],[]]") is none
  for count in [6, 7] {
    expect (read("[{List.filled(count, "[{one_piece}]").join(",")}]") is none) == (count == 7)
  }
}
