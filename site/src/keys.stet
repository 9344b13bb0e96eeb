// The keys for Undo and Redo.
import widgets/shortcuts
import ./history { Direction }

const commands = [
  shortcuts.Command { id: Direction.undo, label: "Undo", keys: "mod+z" },
  shortcuts.Command { id: Direction.redo, label: "Redo", keys: "mod+shift+z" },
]

var listener = shortcuts.Listener()

// In a text field, they're left to edit its text.
pub fn press(key: KeyEvent) {
  if @listener.press(key, commands) is some(direction) { history.go(direction) }
}
