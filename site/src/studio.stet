// The drawings that the rain is to make, the sketching of them, and the limit on their drops.
import storage
import widgets/toasts
import ./collage { Choice, Collage }
import ./drag { Drag, Spot }
import ./figures { Figure }
import ./lettering { Refusal }
import ./lineup { Content, Lineup }
import ./own
import ./packing
import ./piece { Piece }
import ./pond { Sketch, Stroke }

const sample: List<Sketch> = [
  Figure.umbrella.sketch(), lettering.write("rain"), Figure.fish.sketch(),
]

// A stroke's points, but for its last, are kept at least this far apart, which evens out the steps
// between pixels.
const pen_step = 110.0

// Where a pointer is on the water, and in the window. The page can scroll under one that's still,
// so only the second says whether it has moved. `pixel` is the size of one, in the pond's units.
pub data Tip { spot: Spot, in_window: (F64, F64), pixel: F64 }

// A stroke that's still being drawn, and the pointer that's drawing it.
data Pen { pointer: Int, stroke: Stroke, tip: Tip }

// The stroke as far as the tip, however close that is to the point before.
fn Pen.line(self) -> Stroke {
  claim result.last() == @tip.spot.place()

  if @stroke.last() == @tip.spot.place() { @stroke } else { @stroke + [@tip.spot.place()] }
}

// A press with Arrange on that hasn't yet been let go, and the pointer that's making it.
data Hand { pointer: Int, drag: Drag, in_window: (F64, F64) }

// The most drops that may fall.
pub type Limit = Size where it >= 1

// The sample, or a link's drawings. A limit that's set on them goes when they do.
pub data Guest { sketches: List<Sketch>, is_link: Bool, limit: Limit? = none }

// The limit is saved apart from the drawings, so that neither can harm the other.
live saved_limit =
  storage.slot<Limit?>("rain-that-draws-limit", none, on.outside_change: follow_saved_limit())

var own_limit = @saved_limit.value

var pen: Pen? = none
var hand: Hand? = none

// The key whose press made the newest step of Undo, until anything else is done.
var stepping_key: Text? = none

// The text that's being typed, and why it can't be written, if it can't.
var typed = ""
pub var word_refusal: Refusal? = none

// The drawings as they were when the typing began.
var before_word: Lineup? = none

// Drawings that are shown in place of the person's own, until they start to draw.
pub var guest = sample_for(own.drawn)

// The picture that the shower should start with, which is the one that was just sketched.
pub var cue = 0

live shows_word = @before_word is some(before) and before.drawings != own.lineup.drawings
live is_changing = @pen is not none or @shows_word or @pieces != own.lineup.open_pieces()
pub live can_undo = @guest is none and (own.has_step_back or @is_changing)
pub live can_redo = @guest is none and own.has_step_forward and not @shows_word
pub live is_on_link = @guest is some(guest) and guest.is_link
pub live is_arranging = @is_sketching and own.lineup.tool == :arrange
pub live has_selection = @is_sketching and not @shown.selected.is_empty()
pub live is_sketching = @guest is none and own.lineup.open is not none

// The open drawing, as it's shown.
pub live shown = if @hand is some(hand) { hand.drag.outcome() } else { own.lineup.collage() }
pub live dragged_box = @hand?.drag.box()

// What's in the text field.
pub live word = if @before_word is none { @shown.lone_text()?.1.text else "" } else { @typed }

live pieces = @shown.pieces
live open_lines = piece.lines_of(@pieces)
pub live ink: Sketch = if @pen is some(pen) { @open_lines + [pen.line()] } else { @open_lines }

// What the rain has to draw. The water is still while someone sketches.
pub live sketches: List<Sketch> = if @is_sketching {
  []
} else {
  @guest?.sketches else own.lineup.sketches()
}

// The limit on the drawings that are shown, if they have one.
pub live limit: Limit? = if @guest is some(guest) { guest.limit } else { @own_limit }

// The numbers of the pictures that are kept sharp. The sample and a link have none.
pub live sharp: List<Int> = if @guest is none { own.lineup.sharp_pictures() } else { [] }

live busy_pointer = if @pen is some(pen) { some(pen.pointer) } else { @hand?.pointer }

// The sample plays only for someone who has no drawings.
fn sample_for(drawn: [Content]) -> Guest? {
  if drawn.is_empty() { Guest { sketches: sample, is_link: false } } else { none }
}

// Pressing on the rain starts a new drawing. Only one pointer draws or arranges at a time.
pub fn pen_down(pointer: Int, tip: Tip) {
  if @busy_pointer is some(other) and other != pointer { return }
  if @is_sketching { finish_input() } else { add() }
  if not @is_sketching { return }
  match own.lineup.tool {
    :draw => @pen = Pen { pointer, stroke: [tip.spot.place()], tip }
    :arrange => {
      drag = Drag(own.lineup.collage(), tip.spot, tip.pixel)
      own.adjust(it => it.arrange(drag.start))
      @hand = Hand { pointer, drag, in_window: tip.in_window }
    }
  }
}

pub fn pen_move(pointer: Int, tip: Tip) {
  if edit @hand is some(hand) and hand.pointer == pointer and tip.in_window != hand.in_window {
    hand.in_window = tip.in_window
    hand.drag.to = tip.spot
  }

  if edit @pen is some(pen) and pen.pointer == pointer and tip.in_window != pen.tip.in_window {
    pen.tip = tip
    last = pen.stroke[pen.stroke.size - 1]
    if last.distance_to(tip.spot.place()) >= pen_step { pen.stroke.push(tip.spot.place()) }
  }
}

pub fn pen_up(pointer: Int, tip: Tip) {
  pen_move(pointer, tip)
  end_stroke(pointer)
}

// A pointer that's canceled doesn't say where it is, so its stroke or drag ends where it last was.
pub fn end_stroke(pointer: Int) {
  if @busy_pointer == pointer { finish_input() }
}

// Each key starts again from the drawing as it was before the typing, which is undone all at once.
pub fn type_word(text: Str) {
  if @before_word is none { finish_input() }
  before = @before_word else own.lineup
  @before_word = before
  own.adjust(it => it = copy before)
  @typed = text
  @word_refusal = none
  (words, sketch) = lettering.lay_out(text) catch refusal {
    @word_refusal = refusal
    return
  }

  var written = before.collage()
  written.type_text(words, sketch)
  if written.pieces != before.open_pieces() { own.adjust(it => it.arrange(written)) }
}

// Every command starts with this, so that a stroke, a drag or a word that it interrupts stays in
// its own drawing.
pub fn finish_input() {
  @cue = 0
  @stepping_key = none
  if @before_word is some(before) and @shows_word { own.record(before) }
  end_typing()
  if @hand.take() is some(hand) { own.arrange(hand.drag.outcome()) }
  stroke = @pen.take()?.line() else return
  own.change(it => it.add_piece(Piece.of([stroke])))
}

fn end_typing() {
  @typed = ""
  @word_refusal = none
  @before_word = none
}

pub fn add() {
  finish_input()
  @guest = none
  own.adjust(it => it.add())
  if not @is_sketching {
    toasts.show("The shower is full. Edit a drawing, or remove one to make room.")
  }
}

pub fn welcome(sketches: List<Sketch>) {
  proved require packing.fits_a_link(sketches)

  finish_input()
  @guest = Guest { sketches, is_link: true }
}

// Puts back what the page opens with when there's no link. A sample that stays keeps its limit.
pub fn leave_link() {
  if @guest is some(guest) and (guest.is_link or not own.drawn.is_empty()) {
    @guest = sample_for(own.drawn)
  }
}

// Goes back to the person's own drawings.
pub fn dismiss_guest() { @guest = none }

pub fn set_limit(drops: Limit?) {
  claim @limit == drops

  // One that's set on the sample or a link never touches the person's own.
  claim if old @guest is not none { @own_limit == old @own_limit }

  if edit @guest is some(guest) { guest.limit = drops } else { @own_limit = drops }
}

task save_limit {
  restart on @own_limit

  if @own_limit != @saved_limit.value { @saved_limit.set(@own_limit) }
}

fn follow_saved_limit() { @own_limit = @saved_limit.value }

pub fn reopen(id: Int) {
  finish_input()
  own.adjust(it => it.reopen(id))
}

pub fn remove(id: Int) {
  finish_input()
  own.change(it => it.remove(id))
}

pub fn move(id: Int, to: Int) {
  finish_input()
  own.change(it => it.move(id, to))
}

pub fn keep_sharp(id: Int, is_sharp: Bool) {
  finish_input()
  own.change(it => it.keep_sharp(id, is_sharp))
}

// A refused text stops the rain, which would otherwise fall without it.
pub fn make_it_rain() {
  claim if old @word_refusal is not none { own.lineup == old own.lineup }

  if @word_refusal is not none { return }
  finish_input()
  if not own.lineup.has_blank() { @cue = own.lineup.open else 0 }
  own.adjust(it => it.close())
}

pub fn choose_draw() {
  finish_input()
  own.adjust(it => it.draw())
}

pub fn choose_arrange() {
  arrange(_ => {})
}

pub fn add_figure(figure: Figure) { arrange(it => it.add(Piece.of(figure.sketch()))) }
pub fn select(choice: Choice) { arrange(it => it.choose(choice)) }

pub fn nudge(across: Int, down: Int, key: KeyEvent) {
  arrange(it => it.move(across * collage.nudge, down * collage.nudge), key)
}

pub fn resize(factor: Int, key: KeyEvent? = none) {
  arrange(it => it.resize(factor, collage.center), key)
}

pub fn delete() { arrange(it => it.delete()) }

// The repeats of a key that's held join the step that it began, so that a hold is one Undo.
fn arrange(change: fn(edit Collage), key: KeyEvent? = none) {
  is_same_step = key is some(held) and held.repeat and @stepping_key == held.code
  finish_input()
  var arranged = own.lineup.collage()
  change(edit arranged)
  if is_same_step or arranged.pieces != own.lineup.open_pieces() { @stepping_key = key?.code }
  if is_same_step { own.adjust(it => it.arrange(arranged)) } else { own.arrange(arranged) }
}

pub fn clear() {
  finish_input()
  own.change(it => it.replace_pieces([]))
}

pub fn step_back() {
  if not @can_undo { return }
  finish_input()
  own.step(is_back: true)
}

pub fn step_forward() {
  if not @can_redo { return }
  finish_input()
  own.step(is_back: false)
}
