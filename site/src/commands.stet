// The keyboard's shortcuts.
import widgets/shortcuts { Command }
import ./editor

pub type Action = undo | redo

const all: List<Command<Action>> = [
  Command { id: Action.undo, label: "Undo", keys: "mod+z" },
  Command { id: Action.redo, label: "Redo", keys: "mod+shift+z" },
]

var listener = shortcuts.Listener()

pub fn press(event: KeyEvent) {
  pressed = @listener.press(event, all) else return
  match pressed {
    :undo => editor.undo()
    :redo => editor.redo()
  }
}
