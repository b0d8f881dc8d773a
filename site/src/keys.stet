// The keyboard's shortcuts.
import widgets/menus
import widgets/shortcuts { Command }
import ./desk
import ./selection

pub type Shortcut = undo | redo | move | deselect

pub live commands = [
  Command { id: Shortcut.move, label: "Move the selected sheets", keys: "m" },
  Command { id: Shortcut.deselect, label: "Deselect, or cancel a drag", keys: "escape" },
  Command { id: Shortcut.undo, label: "Undo", keys: "mod+z" },
  Command { id: Shortcut.redo, label: "Redo", keys: "mod+shift+z" },
]

var listener = shortcuts.Listener()

pub fn press(key: KeyEvent) {
  match (@listener.press(key, @commands) else return) {
    :undo => desk.undo()
    :redo => desk.redo()
    :move => menus.open_menu("move-selection")
    :deselect => selection.clear()
  }
}
