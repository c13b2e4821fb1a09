// The keyboard shortcuts.
import widgets/shortcuts { Command, Listener }
import ./collage { Choice, Collage }
import ./input
import ./player
import ./studio

type Action =
  | play
  | rain
  | add
  | draw
  | arrange
  | select(Choice)
  | nudge(Int, Int)
  | resize(Int)
  | delete

var listener = Listener()

live commands = [
  Command { id: Action.play, label: "Play or pause", keys: "p" },
  Command { id: Action.rain, label: "Make it rain", keys: "r" },
  Command { id: Action.add, label: "Add a drawing", keys: "n" },
  Command { id: Action.draw, label: "Draw", keys: "d" },
  Command { id: Action.arrange, label: "Arrange", keys: "a" },
  Command { id: Action.select(:next), label: "Select the next piece", keys: "s" },
  Command { id: Action.select(:previous), label: "Select the previous piece", keys: "shift+s" },
  Command { id: Action.select(:more), label: "Select one more piece", keys: "m" },
  Command { id: Action.select(:skip), label: "Swap that piece for the next", keys: "shift+m" },
  Command { id: Action.select(:everything), label: "Select everything", keys: "mod+a" },
  Command { id: Action.select(:nothing), label: "Select nothing", keys: "escape" },
  Command { id: Action.nudge(-1, 0), label: "Move left", keys: "left" },
  Command { id: Action.nudge(1, 0), label: "Move right", keys: "right" },
  Command { id: Action.nudge(0, -1), label: "Move up", keys: "up" },
  Command { id: Action.nudge(0, 1), label: "Move down", keys: "down" },
  Command { id: Action.resize(collage.smaller), label: "Smaller", keys: "-" },
  Command { id: Action.resize(collage.larger), label: "Larger", keys: "plus" },
  Command { id: Action.resize(collage.larger), label: "Larger", keys: "shift+plus" },
  Command { id: Action.resize(collage.larger), label: "Larger", keys: "=" },
  Command { id: Action.delete, label: "Delete", keys: "delete" },
  Command { id: Action.delete, label: "Delete", keys: "backspace" },
].filter(command => applies(command.id))

fn applies(id: Action) -> Bool {
  match id {
    :play => not studio.is_sketching
    :select(:nothing) | :nudge(_, _) | :resize(_) | :delete => studio.has_selection
    :rain | :draw | :arrange | :select(_) => studio.is_sketching
    :add => true
  }
}

// These keys are taken wherever the focus is, and even with no step to take. The listener would
// leave them to the browser, whose own undo types old letters into the text field.
pub fn undo_or_redo(key: KeyEvent) {
  match shortcuts.keys_of(key) else "" {
    "mod+z" => studio.step_back()
    "mod+shift+z" | "mod+y" => studio.step_forward()
    else => return
  }

  key.prevent_default()
}

pub fn press(key: KeyEvent) {
  undo_or_redo(key)

  // The listener would take Escape even there.
  if key.in_text_field { return }
  id = @listener.press(key, @commands) else return
  match id {
    :play => player.toggle()
    :rain => studio.make_it_rain()
    :add => studio.add()
    :draw => studio.choose_draw()
    :arrange => studio.choose_arrange()
    :select(choice) => studio.select(choice)
    :nudge(across, down) => hold(key, it => it.move(across * collage.nudge, down * collage.nudge))
    :resize(factor) => hold(key, it => it.resize(factor, collage.center))
    :delete => studio.delete()
  }
}

fn hold(key: KeyEvent, change: pure fn(edit Collage)) {
  input.hold_key(key.code, key.repeat, change)
}
