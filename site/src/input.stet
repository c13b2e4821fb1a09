// Input to the open drawing that takes a while: a stroke, a drag, a spell of typing or a held key.
// Only one is under way at a time, and each is one Undo.
import ./collage { Collage }
import ./drag { Drag, Spot }
import ./lettering { Refusal }
import ./lineup { Lineup }
import ./own
import ./piece { Piece }
import ./pond { Sketch, Stroke }

// A stroke's points, but for its last, are kept at least this far apart, which evens out the steps
// between pixels.
const pen_step = 110.0

// Where a pointer is on the water, and in the window. The page can scroll under one that's still,
// so only the second says whether it has moved. `pixel` is the size of one, in the pond's units.
pub data Tip { spot: Spot, in_window: (F64, F64), pixel: F64 }

// A stroke that's still being drawn, and the pointer that's drawing it.
data Pen { pointer: Int, stroke: Stroke, tip: Tip }

// The stroke as far as the tip, however close that is to the point before.
fn Pen.line(self) -> Stroke {
  claim result.last() == @tip.spot.place()

  if @stroke.last() == @tip.spot.place() { @stroke } else { @stroke + [@tip.spot.place()] }
}

fn Pen.follow(edit self, tip: Tip) {
  if tip.in_window == @tip.in_window { return }
  @tip = tip
  last = @stroke[@stroke.size - 1]
  if last.distance_to(tip.spot.place()) >= pen_step { @stroke.push(tip.spot.place()) }
}

// A press with Arrange on that hasn't yet been let go, and the pointer that's making it.
data Hand { pointer: Int, drag: Drag, in_window: (F64, F64) }

fn Hand.follow(edit self, tip: Tip) {
  if tip.in_window == @in_window { return }
  @in_window = tip.in_window
  @drag.to = tip.spot
}

// The drawings as they were `before` the typing began, the text so far, and why that can't be
// written, if it can't.
data Typing { before: Lineup, text: Text, refusal: Refusal? }

// A stroke or a drag joins the drawings when it's finished. Typing and a held key change them as
// they go.
type Input = idle | stroke(Pen) | drag(Hand) | typing(Typing) | held_key(code: Text)

var under_way = Input.idle

// This is apart from `shown`, so that moving the pen doesn't work out the other lines again.
live dragging = if @under_way is :drag(hand) { some(hand.drag) } else { none }

// The open drawing, as it's shown.
pub live shown = @dragging?.outcome() else own.lineup.collage()
pub live dragged_box = @dragging?.box()

live pieces = @shown.pieces
live open_lines = piece.lines_of(@pieces)

pub live ink: Sketch = if @under_way is :stroke(pen) {
  @open_lines + [pen.line()]
} else {
  @open_lines
}

// What's in the text field.
pub live text = if @under_way is :typing(typing) {
  typing.text
} else {
  @shown.lone_text()?.1.text else ""
}

pub live refusal = if @under_way is :typing(typing) { typing.refusal } else { none }

// Whether the typing so far has changed the drawing.
pub live has_written =
  @under_way is :typing(typing) and typing.before.drawings != own.lineup.drawings

// Whether finishing the input now would add a step to Undo.
pub live is_a_step = @under_way is :stroke(_) or @has_written or @pieces != own.lineup.open_pieces()

live busy_pointer: Int? = match @under_way {
  :stroke(pen) => pen.pointer
  :drag(hand) => hand.pointer
  :idle | :typing(_) | :held_key(_) => none
}

// Ends whatever is under way, and keeps what it has done so far.
pub fn finish() {
  has_changed = @has_written
  match replace(edit @under_way, :idle) {
    :stroke(pen) => own.change(it => it.add_piece(Piece.of([pen.line()])))
    :drag(hand) => own.arrange(it => it = hand.drag.outcome())
    :typing(typing) => if has_changed { own.record(typing.before) }
    :idle | :held_key(_) => {}
  }
}

// Only one pointer draws or arranges at a time.
pub fn pointer_down(pointer: Int, tip: Tip) {
  if @busy_pointer is some(other) and other != pointer { return }
  finish()
  match own.lineup.tool {
    :draw => @under_way = :stroke(Pen { pointer, stroke: [tip.spot.place()], tip })
    :arrange => {
      drag = Drag(own.lineup.collage(), tip.spot, tip.pixel)
      own.adjust(it => it.arrange(drag.start))
      @under_way = :drag(Hand { pointer, drag, in_window: tip.in_window })
    }
  }
}

pub fn pointer_move(pointer: Int, tip: Tip) {
  if @busy_pointer != pointer { return }
  if edit @under_way is :stroke(pen) { pen.follow(tip) }
  if edit @under_way is :drag(hand) { hand.follow(tip) }
}

pub fn pointer_up(pointer: Int, tip: Tip) {
  pointer_move(pointer, tip)
  release(pointer)
}

// Ends a pointer's stroke or drag where it last was. One that's canceled doesn't say where it is.
pub fn release(pointer: Int) {
  if @busy_pointer == pointer { finish() }
}

// Each key starts again from the drawing as it was before the typing, which is undone all at once.
pub fn type_text(text: Str) {
  if @under_way is not :typing(_) { finish() }
  before = if @under_way is :typing(typing) { typing.before } else { own.lineup }
  var why_not: Refusal? = none
  after = with_text(before, text) catch refused {
    why_not = refused
    before
  }

  own.adjust(it => it = copy after)
  @under_way = :typing(Typing { before, text, refusal: why_not })
}

// Typing that changes no piece leaves the tool as it was too.
fn with_text(take lineup: Lineup, text: Str) -> Lineup {
  (words, sketch) = lettering.lay_out(text)
  var written = lineup.collage()
  written.type_text(words, sketch)
  if written.pieces != lineup.open_pieces() { lineup.arrange(written) }
  lineup
}

// A key's first change is a step of Undo. Its repeats join that step, until anything else is done.
pub fn hold_key(code: Str, is_repeat: Bool, change: pure fn(edit Collage)) {
  if is_repeat and @under_way is :held_key(held) and held == code {
    own.arrange_further(change)
  } else {
    finish()
    if own.arrange(change) { @under_way = :held_key(code) }
  }
}
