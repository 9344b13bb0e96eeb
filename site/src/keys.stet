// The keys for Undo and Redo.
import widgets/shortcuts
import ./session

type Command = undo | redo

const commands = [
  shortcuts.Command { id: Command.undo, label: "Undo", keys: "mod+z" },
  shortcuts.Command { id: Command.redo, label: "Redo", keys: "mod+shift+z" },
]

var listener = shortcuts.Listener()

// In a text field, they're left to edit its text.
pub fn press(key: KeyEvent) {
  match @listener.press(key, commands) else return {
    :undo => session.go_back()
    :redo => session.go_forward()
  }
}
