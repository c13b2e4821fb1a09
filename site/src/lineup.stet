// A person's drawings, in the order that the rain makes them.
import ./collage { Collage }
import ./piece { Piece }
import ./pond { Sketch }
import ./schedule { max_pictures }

// The newest piece is last.
pub type Pieces = List<Piece>
pub data Drawing { pieces: Pieces, is_sharp: Bool = false }

// The id follows a drawing as it's moved in the list. It means nothing outside its tab, so it isn't
// saved.
pub data DrawingWithId { key id: Int, pieces: Pieces, is_sharp: Bool = false }

pub type Tool = draw | arrange

// `open` is the position of the drawing that's being sketched, during which it doesn't rain.
// `selected` has positions among its pieces.
pub type Lineup {
  pub readonly drawings: List<DrawingWithId>,
  pub readonly open: Int?,
  pub readonly tool: Tool = :draw,
  selected: Set<Int> = Set(),
}
  // There's always something to sketch on or to watch, and the rain is never given a blank.
  claim 1 <= @drawings.size <= max_pictures
  claim if @open is some(open) { 0 <= open < @drawings.size }
  claim every i, drawing in @drawings { @open == i or not drawing.pieces.is_empty() }

  // Nothing is selected but with Arrange, which is never on while it rains.
  claim if @tool == :draw { @selected.is_empty() } else { @open is not none }

pub fn Lineup.new() -> Lineup {
  Lineup { drawings: [DrawingWithId { id: 0, pieces: [] }], open: 0 }
}

// Takes as many of the drawings as fit, ready to rain.
pub fn Lineup.of(drawings: [Drawing]) -> Lineup {
  var lineup = Lineup()
  for drawing in drawings[..min(drawings.size, max_pictures)] {
    lineup.add()
    lineup.replace_pieces(drawing.pieces)
    if lineup.open_id() is some(id) { lineup.keep_sharp(id, drawing.is_sharp) }
  }

  lineup.close()
  lineup
}

// Each drawing that has any pieces.
pub fn Lineup.drawn(self) -> List<Drawing> {
  @drawings
    .filter(drawing => not drawing.pieces.is_empty())
    .map(drawing => Drawing { pieces: drawing.pieces, is_sharp: drawing.is_sharp })
}

pub fn Lineup.sketches(self) -> List<Sketch> { @drawn().map(it => piece.lines_of(it.pieces)) }

// The positions, among the sketches, of those that are kept sharp.
pub fn Lineup.sharp_pictures(self) -> List<Int> {
  drawn = @drawn()
  List.filled_by(drawn.size, at => Int(at)).filter(at => drawn[at].is_sharp)
}

pub fn Lineup.open_pieces(self) -> Pieces {
  if @open is some(open) { @drawings[open].pieces } else { [] }
}

pub fn Lineup.open_id(self) -> Int? { @drawings[try @open].id }

pub fn Lineup.collage(self) -> Collage { Collage { pieces: @open_pieces(), selected: @selected } }

// Turns Arrange on, with these pieces and this selection.
pub fn Lineup.arrange(edit self, take arranged: Collage) {
  claim @only_changes_open(old self)
  claim if @open is not none { @collage() == arranged and @tool == :arrange }

  open = @open else return
  @tool = :arrange
  @selected = arranged.selected
  @drawings[open].pieces = arranged.pieces
}

pub fn Lineup.draw(edit self) {
  claim @drawings == old @drawings and @open == old @open and @tool == :draw

  @selected.clear()
  @tool = :draw
}

pub fn Lineup.is_full(self) -> Bool { @drawings.size == max_pictures }

// Opens a blank drawing at the end, unless a blank one is open already or there's no room.
pub fn Lineup.add(edit self) {
  claim @drawings[..old @drawings.size] == old @drawings
  claim @has_blank() or (old @is_full() and identical(self, old self))

  if @is_full() and not @has_blank() { return }
  @draw()
  if @has_blank() { return }
  id = (@drawings.map(drawing => drawing.id).max() else 0) + 1
  @drawings.push(DrawingWithId { id, pieces: [] })
  @open = @drawings.size - 1
}

pub fn Lineup.has_blank(self) -> Bool {
  if @open is some(open) { @drawings[open].pieces.is_empty() } else { false }
}

pub fn Lineup.add_piece(edit self, take added: Piece) {
  claim @only_changes_open(old self)
  claim if @open is not none { @open_pieces() == old @open_pieces() + [added] }

  if @open is some(open) { @drawings[open].pieces.push(added) }
}

pub fn Lineup.replace_pieces(edit self, take pieces: Pieces) {
  claim @only_changes_open(old self)

  @draw()
  if @open is some(open) { @drawings[open].pieces = pieces }
}

pub fn Lineup.keep_sharp(edit self, id: Int, is_sharp: Bool) {
  claim @open == old @open and @tool == old @tool and @selected == old @selected
  claim @drawings.size == old @drawings.size
  claim every i, before in old @drawings {
    @drawings[i]
      == if old @position_of(id) == i { DrawingWithId { ..before, is_sharp } } else { before }
  }

  if @position_of(id) is some(position) { @drawings[position].is_sharp = is_sharp }
}

// Even the open drawing stays as sharp as it was.
spec fn Lineup.only_changes_open(self, before: Lineup) -> Bool {
  @open == before.open
    and @drawings.size == before.drawings.size
    and (every i, drawing in @drawings { drawing.is_sharp == before.drawings[i].is_sharp })
    and every i, drawing in @drawings { @open == i or drawing == before.drawings[i] }
}

// Every drawing that had anything in it is still there, unless it has this id.
spec fn Lineup.keeps_all(self, before: Lineup, but: Int?) -> Bool {
  every drawing in before.drawings {
    drawing.pieces.is_empty() or but == drawing.id or @drawings.has(drawing)
  }
}

// Stops sketching. A blank drawing is dropped, unless it's the only one, which stays open.
pub fn Lineup.close(edit self) {
  claim @keeps_all(old self, none)

  @draw()
  open = @open else return
  if @has_blank() {
    if @drawings.size == 1 { return }
    _ = @drawings.remove(open)
  }

  @open = none
}

pub fn Lineup.reopen(edit self, id: Int) {
  claim @keeps_all(old self, none)
  claim @tool == :draw

  // The drawing that's asked for is open and unchanged, even if it's blank.
  claim if old @position_of(id) is some(position) {
    @open is some(open) and @drawings[open] == (old @drawings)[position]
  }

  if @position_of(id) == @open { return @draw() }
  @close()
  if @position_of(id) is some(position) { @open = position }
}

pub fn Lineup.remove(edit self, id: Int) {
  claim @keeps_all(old self, id)

  position = @position_of(id) else return
  if @drawings.size == 1 {
    self = Lineup()
    return
  }

  if @open == position { @draw() }
  _ = @drawings.remove(position)
  if @open is some(open) {
    @open = if open == position { none } else if open > position { open - 1 } else { open }
  }
}

// Moves a drawing to a position. The one that's open stays open.
pub fn Lineup.move(edit self, id: Int, to: Int) {
  claim is_permutation(@drawings, old @drawings)

  var at = @position_of(id) else return
  while at != to.clamp(0, @drawings.size - 1) {
    next = if to > at { at + 1 } else { at - 1 }
    @drawings.swap(at, next)
    if @open == at { @open = next } else if @open == next { @open = at }
    at = next
  }
}

pub fn Lineup.position_of(self, id: Int) -> Int? {
  @drawings.find_where(drawing => drawing.id == id)
}
