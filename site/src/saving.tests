import ./figures { Figure }
import ./pond { Point }

fn reopened(text: Str) -> List<Drawing>? { from_saved(try read(text)) }

const one_piece = `{"strokes":"AAEAZAH0AfQBLP_-__8","left":2000000,"top":3000000,"scale":2000000}`

test "pieces come back just as they were" (left: pond.X, top: pond.Y, scale: u16, is_sharp: Bool) {
  (words, sketch) = lettering.lay_out("josé, hi")
  pieces = [
    Piece.of(sketch, words),
    Piece.of(Figure.fish.sketch()),
    Piece.of([[Point { x: 7, y: 9 }]]),
  ].map(it => it.at(left * 999_999, top * 999_999, Int(scale) * 17) else it)
  drawings: List<Drawing> = [Drawing { pieces, is_sharp }, Drawing { pieces: pieces[1..].list() }]
  expect reopened(json.encode(to_saved(drawings))) == drawings
}

test "the saved form never changes" {
  [Drawing { pieces: [only], is_sharp: false }] = reopened("[[{one_piece}]]") else {
    panic("there should be one piece, which isn't sharp")
  }

  expect only.lines() == [[Point { x: 2, y: 403 }, Point { x: 802, y: 3 }]]
  text = one_piece.replace(`"left"`, `"words":{"text":"I","letter_height":4200},"left"`)
  expect json.encode(to_saved(reopened("[[{text}]]") else [])) == "[[{text}]]"
}

test "a sharp drawing is saved as any other, with one more field" {
  text = "[[{one_piece}],[{one_piece.replace("}", `,"sharp":true}`)}]]"
  drawings = reopened(text) else panic("they should open")
  expect drawings.map(it => it.is_sharp) == [false, true]
    and json.encode(to_saved(drawings)) == text
}

test "in drawings from before there were pieces, each stroke is one" {
  sketches = [lettering.write("BIRTHDAY"), Figure.umbrella.sketch()]
  drawings = reopened("\"{packing.pack(sketches)}\"") else panic("they should open")
  expect drawings.map(it => piece.lines_of(it.pieces)) == sketches
  expect drawings.map(it => (Int(it.pieces.size), it.is_sharp)) == [(15, false), (3, false)]
  expect reopened("\"{packing.pack([])}\"") == some([]) and reopened("[]") == some([])
}

test "a piece that's damaged or off the water, a blank drawing or a seventh one is refused" {
  expect read("[[{one_piece.replace("__8", "")}]]") is none
  expect read("[[{one_piece.replace(":3000000", ":9700000000")}]]") is none
  expect read("[[{one_piece}],[]]") is none
  for count in [6, 7] {
    expect (read("[{List.filled(count, "[{one_piece}]").join(",")}]") is none) == (count == 7)
  }
}
