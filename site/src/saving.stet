// Drawings as they're kept in the browser.
import json { Json }
import ./lettering { Words }
import ./lineup { Drawing }
import ./packing
import ./piece { Piece }
import ./schedule { max_pictures }

pub const drawings_key = "rain-that-draws"

// `strokes` are those that the piece arrived with, packed as for a link. A drawing that's kept
// sharp says so on each of its pieces, where a tab that still has an older page can read past it.
pub data SavedPiece {
  strokes: Text,
  words: Words? = none,
  left: Int,
  top: Int,
  scale: Int,
  sharp: Bool? = none,
}

pub SavedPiece is Json

pub type Saved = List<List<SavedPiece>>

pub fn to_saved(drawings: [Drawing]) -> Saved {
  drawings.map(drawing => {
    drawing.pieces.map(it => SavedPiece {
      strokes: packing.pack([it.shape.strokes]),
      words: it.shape.words,
      left: it.left,
      top: it.top,
      scale: it.scale,
      sharp: if drawing.is_sharp { true } else { none },
    })
  })
}

// This is none unless every piece is whole and on the water, and the drawings would fit a shower.
pub fn from_saved(saved: Saved) -> List<Drawing>? {
  if saved.size > max_pictures or saved.has([]) { return none }
  var drawings = List<Drawing>()
  for drawing in saved {
    var pieces = List<Piece>()
    for it in drawing {
      [strokes] = try packing.unpack(it.strokes) else return none
      pieces.push(try Piece.of(strokes, it.words).at(it.left, it.top, it.scale))
    }

    drawings.push(Drawing { pieces, is_sharp: drawing.any(it => it.sharp == true) })
  }

  drawings
}

// This is none unless the text holds drawings that can be opened.
pub fn read(text: Str) -> Saved? {
  saved = try decode(text)
  if from_saved(saved) is none { none } else { saved }
}

pub fn stored_text() -> Text { Storage.get(:local, drawings_key) else "[]" }

// What the page opens with. Text that can't be read counts as no drawings, and stays where it is.
pub fn stored_drawings() -> List<Drawing> {
  saved = decode(stored_text()) else return []
  from_saved(saved) else []
}

fn decode(text: Str) -> Saved? {
  if json.try_decode<Text>(text) is some(packed) { return read_lines(packed) }
  json.try_decode<Saved>(text)
}

// Before there were pieces, drawings were saved as a link holds them. Each stroke becomes a piece.
fn read_lines(packed: Str) -> Saved? {
  if packed == packing.pack([]) { return some([]) }
  sketches = try packing.unpack(packed)
  to_saved(sketches.map(sketch => Drawing { pieces: sketch.map(stroke => Piece.of([stroke])) }))
}
