// The drawings that the rain is to make, the sketching of them, and the limit on their drops.
import storage
import widgets/toasts
import ./collage { Choice, Collage }
import ./figures { Figure }
import ./input
import ./lettering
import ./lineup { Content }
import ./own
import ./packing
import ./piece { Piece }
import ./pond { Sketch }

const sample: List<Sketch> = [
  Figure.umbrella.sketch(), lettering.write("rain"), Figure.fish.sketch(),
]

// The most drops that may fall.
pub type Limit = Size where it >= 1

// The sample, or a link's drawings. A limit that's set on them goes when they do.
pub data Guest { sketches: List<Sketch>, is_link: Bool, limit: Limit? = none }

// The limit is saved apart from the drawings, so that neither can harm the other.
live saved_limit =
  storage.slot<Limit?>("rain-that-draws-limit", none, on.outside_change: follow_saved_limit())

var own_limit = @saved_limit.value

// Drawings that are shown in place of the person's own, until they start to draw.
pub var guest = sample_for(own.drawn)

// The picture that the shower should start with, which is the one that was just sketched.
pub var cue = 0

pub live can_undo = @guest is none and (own.has_step_back or input.is_a_step)
pub live can_redo = @guest is none and own.has_step_forward and not input.has_written
pub live is_on_link = @guest is some(guest) and guest.is_link
pub live is_arranging = @is_sketching and own.lineup.tool == :arrange
pub live has_selection = @is_sketching and not input.shown.selected.is_empty()
pub live is_sketching = @guest is none and own.lineup.open is not none

// What the rain has to draw. The water is still while someone sketches.
pub live sketches: List<Sketch> = if @is_sketching {
  []
} else {
  @guest?.sketches else own.lineup.sketches()
}

// The limit on the drawings that are shown, if they have one.
pub live limit: Limit? = if @guest is some(guest) { guest.limit } else { @own_limit }

// The numbers of the pictures that are kept sharp. The sample and a link have none.
pub live sharp: List<Int> = if @guest is none { own.lineup.sharp_pictures() } else { [] }

// The sample plays only for someone who has no drawings.
fn sample_for(drawn: [Content]) -> Guest? {
  if drawn.is_empty() { Guest { sketches: sample, is_link: false } } else { none }
}

// Every command starts with this, and so does news from another tab. Input that it interrupts is
// finished, so that it stays in its own drawing. The cue is dropped, since that's only for the
// shower that Make it rain began.
pub fn begin_command() {
  input.finish()
  @cue = 0
}

pub fn add() {
  begin_command()
  @guest = none
  own.adjust(it => it.add())
  if not @is_sketching {
    toasts.show("The shower is full. Edit a drawing, or remove one to make room.")
  }
}

pub fn welcome(sketches: List<Sketch>) {
  proved require packing.fits_a_link(sketches)

  begin_command()
  @guest = Guest { sketches, is_link: true }
}

// Puts back what the page opens with when there's no link. A sample that stays keeps its limit.
pub fn leave_link() {
  if @guest is some(guest) and (guest.is_link or not own.drawn.is_empty()) {
    @guest = sample_for(own.drawn)
  }
}

// Goes back to the person's own drawings.
pub fn dismiss_guest() { @guest = none }

pub fn set_limit(drops: Limit?) {
  claim @limit == drops

  // One that's set on the sample or a link never touches the person's own.
  claim if old @guest is not none { @own_limit == old @own_limit }

  if edit @guest is some(guest) { guest.limit = drops } else { @own_limit = drops }
}

task save_limit {
  restart on @own_limit

  if @own_limit != @saved_limit.value { @saved_limit.set(@own_limit) }
}

fn follow_saved_limit() { @own_limit = @saved_limit.value }

pub fn reopen(id: Int) {
  begin_command()
  own.adjust(it => it.reopen(id))
}

pub fn remove(id: Int) {
  begin_command()
  own.change(it => it.remove(id))
}

pub fn move(id: Int, to: Int) {
  begin_command()
  own.change(it => it.move(id, to))
}

pub fn keep_sharp(id: Int, is_sharp: Bool) {
  begin_command()
  own.change(it => it.keep_sharp(id, is_sharp))
}

// A refused text stops the rain, which would otherwise fall without it.
pub fn make_it_rain() {
  claim if old input.refusal is not none { own.lineup == old own.lineup }

  if input.refusal is not none { return }
  begin_command()
  if not own.lineup.has_blank() { @cue = own.lineup.open else 0 }
  own.adjust(it => it.close())
}

pub fn choose_draw() {
  begin_command()
  own.adjust(it => it.draw())
}

pub fn choose_arrange() {
  arrange(_ => {})
}

pub fn add_figure(figure: Figure) { arrange(it => it.add(Piece.of(figure.sketch()))) }
pub fn select(choice: Choice) { arrange(it => it.choose(choice)) }
pub fn resize(factor: Int) { arrange(it => it.resize(factor, collage.center)) }
pub fn delete() { arrange(it => it.delete()) }

fn arrange(change: pure fn(edit Collage)) {
  begin_command()
  own.arrange(change)
}

pub fn clear() {
  begin_command()
  own.change(it => it.replace_pieces([]))
}

pub fn step_back() {
  if not @can_undo { return }
  begin_command()
  own.step(is_back: true)
}

pub fn step_forward() {
  if not @can_redo { return }
  begin_command()
  own.step(is_back: false)
}
