// Whether the page is sketching or raining, what the rain is to draw, and the commands that buttons
// and keys give.
import widgets/toasts
import ./collage { Choice, Collage }
import ./figures { Figure }
import ./guests
import ./input
import ./own
import ./packing
import ./piece { Piece }
import ./pond { Sketch }

// The picture that the shower should start with, which is the one that was just sketched.
pub var cue = 0

pub live can_undo = guests.current is none and (own.has_step_back or input.is_a_step)
pub live can_redo = guests.current is none and own.has_step_forward and not input.has_written
pub live is_arranging = @is_sketching and own.lineup.tool == :arrange
pub live has_selection = @is_sketching and not input.shown.selected.is_empty()
pub live is_sketching = guests.current is none and own.lineup.open is not none

// What the rain has to draw. The water is still while someone sketches.
pub live sketches: List<Sketch> = if @is_sketching {
  []
} else {
  guests.current?.sketches else own.lineup.sketches()
}

// The numbers of the pictures that are kept sharp. The sample and a link have none.
pub live sharp: List<Int> = if guests.current is none { own.lineup.sharp_pictures() } else { [] }

// Every command starts with this, and so does news from another tab. Input that it interrupts is
// finished, so that it stays in its own drawing. The cue is dropped, since that's only for the
// shower that Make it rain began.
pub fn begin_command() {
  input.finish()
  @cue = 0
}

pub fn add() {
  begin_command()
  guests.dismiss()
  own.adjust(it => it.add())
  if not @is_sketching {
    toasts.show("The shower is full. Edit a drawing, or remove one to make room.")
  }
}

pub fn welcome(sketches: List<Sketch>) {
  proved require packing.fits_a_link(sketches)

  begin_command()
  guests.welcome(sketches)
}

pub fn reopen(id: Int) {
  begin_command()
  own.adjust(it => it.reopen(id))
}

pub fn remove(id: Int) {
  begin_command()
  own.change(it => it.remove(id))
}

pub fn move(id: Int, to: Int) {
  begin_command()
  own.change(it => it.move(id, to))
}

pub fn keep_sharp(id: Int, is_sharp: Bool) {
  begin_command()
  own.change(it => it.keep_sharp(id, is_sharp))
}

// A refused text stops the rain, which would otherwise fall without it.
pub fn make_it_rain() {
  claim if old input.refusal is not none { own.lineup == old own.lineup }

  if input.refusal is not none { return }
  begin_command()
  if not own.lineup.has_blank() { @cue = own.lineup.open else 0 }
  own.adjust(it => it.close())
}

pub fn choose_draw() {
  begin_command()
  own.adjust(it => it.draw())
}

pub fn choose_arrange() {
  arrange(_ => {})
}

pub fn add_figure(figure: Figure) { arrange(it => it.add(Piece.of(figure.sketch()))) }
pub fn select(choice: Choice) { arrange(it => it.choose(choice)) }
pub fn resize(factor: Int) { arrange(it => it.resize(factor, collage.center)) }
pub fn delete() { arrange(it => it.delete()) }

fn arrange(change: pure fn(edit Collage)) {
  begin_command()
  own.arrange(change)
}

pub fn clear() {
  begin_command()
  own.change(it => it.replace_pieces([]))
}

pub fn step_back() {
  if not @can_undo { return }
  begin_command()
  own.step(is_back: true)
}

pub fn step_forward() {
  if not @can_redo { return }
  begin_command()
  own.step(is_back: false)
}
