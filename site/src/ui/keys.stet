// The keyboard's shortcuts.
import widgets/shortcuts
import ./editing
import ./pose

type Order = undo | redo | let_go

const commands = [
  shortcuts.Command { id: Order.undo, label: "Undo", keys: "mod+z" },
  shortcuts.Command { id: Order.redo, label: "Redo", keys: "mod+shift+z" },
  shortcuts.Command { id: Order.let_go, label: "Let go", keys: "escape" },
]

var listener = shortcuts.Listener()

pub fn press(key: KeyEvent) {
  order = @listener.press(key, commands) else return
  match order {
    :undo => editing.undo()
    :redo => editing.redo()
    :let_go => if pose.chosen is not none { pose.choose(none) }
  }
}
