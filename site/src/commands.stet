// The keyboard's shortcuts.
import widgets/shortcuts { Command }
import ./block_actions
import ./editor
import ./grip { Grip }
import ./mode
import ./tracer
import ./viewport

pub type Action =
  | undo
  | redo
  | pan(across: Int, down: Int)
  | duplicate
  | remove
  | deselect
  | nudge(Grip, Int, Int)
  | step(rows: Int, nozzles: Int)
  | toggle_missing
  | stop_tracing

pub const anywhere: List<Command<Action>> = [
  Command { id: :undo, label: "Undo", keys: "mod+z" },
  Command { id: :redo, label: "Redo", keys: "mod+shift+z" },
  Command { id: :pan(-1, 0), label: "Look left, when zoomed in", keys: "shift+left" },
  Command { id: :pan(1, 0), label: "Look right", keys: "shift+right" },
  Command { id: :pan(0, -1), label: "Look up", keys: "shift+up" },
  Command { id: :pan(0, 1), label: "Look down", keys: "shift+down" },
]

pub const on_a_block: List<Command<Action>> = [
  Command { id: :nudge(:body, -1, 0), label: "Move left by a dot", keys: "left" },
  Command { id: :nudge(:body, 1, 0), label: "Move right", keys: "right" },
  Command { id: :nudge(:body, 0, -1), label: "Move up", keys: "up" },
  Command { id: :nudge(:body, 0, 1), label: "Move down", keys: "down" },
  Command { id: :duplicate, label: "Duplicate", keys: "d" },
  Command { id: :remove, label: "Delete", keys: "delete" },
  Command { id: :remove, label: "Delete", keys: "backspace" },
  Command { id: :deselect, label: "Let go", keys: "escape" },
]

pub const on_a_nozzle: List<Command<Action>> = [
  Command { id: :step(0, -1), label: "Previous nozzle", keys: "up" },
  Command { id: :step(0, 1), label: "Next nozzle", keys: "down" },
  Command { id: :step(-1, 0), label: "Previous row", keys: "left" },
  Command { id: :step(1, 0), label: "Next row", keys: "right" },
  Command { id: :toggle_missing, label: "Mark as missing or working", keys: "m" },
  Command { id: :stop_tracing, label: "Let go", keys: "escape" },
]

var listener = shortcuts.Listener()

live available = match mode.current {
  :layout if editor.selected is not none => on_a_block + anywhere
  :trace if tracer.traced is not none => on_a_nozzle + anywhere
  else => anywhere
}

pub fn press(event: KeyEvent) {
  pressed = @listener.press(event, @available) else return
  match pressed {
    :undo => editor.undo()
    :redo => editor.redo()
    :pan(across, down) => viewport.pan(across, down)
    :duplicate => block_actions.duplicate()
    :remove => block_actions.remove()
    :deselect => if editor.is_dragging { editor.cancel_drag() } else { editor.select(none) }
    :nudge(grip, dx, dy) => block_actions.nudge(grip, dx, dy)
    :step(rows, nozzles) => tracer.step(rows, nozzles)
    :toggle_missing => tracer.toggle_missing()
    :stop_tracing => tracer.clear()
  }
}
