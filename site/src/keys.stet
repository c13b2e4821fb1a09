// The keyboard shortcuts.
import widgets/shortcuts { Command, Listener }
import ./player
import ./studio

type Action = play | rain | add | undo | redo

var listener = Listener()

live commands = [
  Command { id: Action.play, label: "Play or pause", keys: "p" },
  Command { id: Action.rain, label: "Make it rain", keys: "r" },
  Command { id: Action.add, label: "Add a drawing", keys: "n" },
  Command { id: Action.undo, label: "Undo", keys: "mod+z" },
  Command { id: Action.redo, label: "Redo", keys: "mod+shift+z" },
].filter(command => applies(command.id))

fn applies(id: Action) -> Bool {
  match id {
    :play => not studio.is_sketching
    :rain => studio.is_sketching
    :add => true
    :undo => studio.can_undo
    :redo => studio.can_redo
  }
}

pub fn press(key: KeyEvent) {
  id = @listener.press(key, @commands) else return
  match id {
    :play => player.toggle()
    :rain => studio.make_it_rain()
    :add => studio.add()
    :undo => studio.step_back()
    :redo => studio.step_forward()
  }
}
