// The person's own drawings, and the steps that Undo can take back.
import extra/undo
import ./collage { Collage }
import ./lineup { Drawing, Lineup }
import ./saving

pub var lineup = Lineup.of(saving.stored_drawings())
var history = undo.History<Lineup>.new(max_steps: 200)

// Each drawing that has anything in it, including the one that's being sketched.
pub live drawn = @lineup.drawn()

pub live has_step_back = @history.can_undo()
pub live has_step_forward = @history.can_redo()

// This is one Undo, unless it changes nothing.
pub fn change(make_change: pure fn(edit Lineup)) { @history.change(edit @lineup, make_change) }

// This is no Undo of its own.
pub fn adjust(make_change: pure fn(edit Lineup)) { make_change(edit @lineup) }

// Makes one Undo of all that has been adjusted since the drawings were like this.
pub fn record(take before: Lineup) { @history.record(before) }

// Changes the open drawing's pieces or selection. That's one Undo, and returns true, unless no more
// than the selection has changed.
pub fn arrange(make_change: pure fn(edit Collage)) -> ignorable Bool {
  arranged = changed_by(make_change)
  is_step = arranged.pieces != @lineup.open_pieces()
  if is_step { @history.record(@lineup) }
  @lineup.arrange(arranged)
  is_step
}

// The same, but as part of the newest step.
pub fn arrange_further(make_change: pure fn(edit Collage)) {
  @lineup.arrange(changed_by(make_change))
}

fn changed_by(make_change: pure fn(edit Collage)) -> Collage {
  var collage = @lineup.collage()
  make_change(edit collage)
  collage
}

// Shows these drawings in place of all that there were, with nothing to undo or redo.
pub fn start_over(drawings: [Drawing]) {
  @lineup = Lineup.of(drawings)
  @history.clear()
}

// A step brings back its tool and its selection, but a drawing that it opens has Draw like any
// other.
pub fn step(is_back: Bool) {
  was_open = @lineup.open_id()
  if is_back { @history.undo(edit @lineup) } else { @history.redo(edit @lineup) }
  if @lineup.open_id() != was_open { @lineup.draw() }
}
