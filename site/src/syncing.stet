// Keeps the person's own drawings saved, and in step with those of their other tabs.
import storage
import widgets/toasts
import ./lineup { Drawing, Lineup }
import ./merging { Merger }
import ./own
import ./saving { Saved }
import ./schedule { max_pictures }
import ./studio

// The slot keeps a copy of any text that it can't read.
live slot = storage.slot<Saved>(
  saving.drawings_key,
  [],
  from_text: saving.read,
  shows_notice: false,
  on.outside_change: follow_other_tab(),
)

pub var is_unsaved = false

fn restore(saved: Saved) -> List<Drawing> {
  saving.from_saved(saved) else panic("the slot holds only what can be read")
}

task save_changes {
  restart on own.drawn

  save()
}

fn save() {
  (known, mine, before) = (restore(@slot.value), own.drawn, own.lineup)
  if mine == known { return }

  // Another tab may have saved something that this one hasn't heard of. If so, the slot calls
  // `follow_other_tab` before it makes this change, and that leaves just the other tab's drawings.
  both = @slot.change(saved => {
    joined = merging.merged(known, mine, restore(saved))
    saved = saving.to_saved(joined.drawings[..min(joined.drawings.size, max_pictures)])
    joined
  })

  // A save can fail with nothing to lose, as when Undo has gone back to what's stored.
  @is_unsaved = @slot.has_failed and saving.read(saving.stored_text()) != @slot.value
  if both.drawings != own.drawn or both.has_lost_toggle { take_up(both, before) }
}

// All that this tab adds here is the input that was under way.
fn follow_other_tab() {
  known = own.drawn
  studio.begin_command()
  take_up(merging.merged(known, own.drawn, restore(@slot.value)), own.lineup)

  // The two tabs' changes may cancel out, and then the task would see nothing to save.
  save()
}

// Shows both tabs' drawings in place of what this one had `before`, and says what was left out. The
// history is forgotten, or Undo would erase what the other tab did.
fn take_up(both: Merger, take before: Lineup) {
  own.start_over(both.drawings)
  if both.drawings.size > max_pictures {
    own.record(before)
    toasts.show("Another tab has filled the shower. Undo brings back what you drew here.")
  }

  if both.has_lost_toggle {
    toasts.show(
      "A Keep sharp toggle wasn't kept, because two tabs changed the drawings at once.",
      kind: :warning,
      duration: 0s,
    )
  }
}
