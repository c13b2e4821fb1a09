// Drawings as they're kept in the browser.
import json { Json }
import ./lettering { Words }
import ./packing
import ./piece { Piece }
import ./schedule { max_pictures }

// `strokes` are those that the piece arrived with, packed as for a link.
pub data SavedPiece { strokes: Text, words: Words? = none, left: Int, top: Int, scale: Int }
pub SavedPiece is Json

pub type Saved = List<List<SavedPiece>>

pub fn to_saved(drawings: [List<Piece>]) -> Saved {
  drawings.map(pieces => {
    pieces.map(it => SavedPiece {
      strokes: packing.pack([it.shape.strokes]),
      words: it.shape.words,
      left: it.left,
      top: it.top,
      scale: it.scale,
    })
  })
}

// This is none unless every piece is whole and on the water, and the drawings would fit a shower.
pub fn from_saved(saved: Saved) -> List<List<Piece>>? {
  if saved.size > max_pictures or saved.has([]) { return none }
  var drawings = List<List<Piece>>()
  for drawing in saved {
    var pieces = List<Piece>()
    for it in drawing {
      [strokes] = try packing.unpack(it.strokes) else return none
      pieces.push(try Piece.of(strokes, it.words).at(it.left, it.top, it.scale))
    }

    drawings.push(pieces)
  }

  drawings
}

pub fn read(text: Str) -> Saved? {
  if json.try_decode<Text>(text) is some(packed) { return read_lines(packed) }
  saved = try json.try_decode<Saved>(text)
  if from_saved(saved) is none { none } else { saved }
}

// Before there were pieces, drawings were saved as a link holds them. Each stroke becomes a piece.
fn read_lines(packed: Str) -> Saved? {
  if packed == packing.pack([]) { return some([]) }
  sketches = try packing.unpack(packed)
  to_saved(sketches.map(sketch => sketch.map(stroke => Piece.of([stroke]))))
}
