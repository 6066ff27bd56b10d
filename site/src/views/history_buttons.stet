import icons { Icon }
import widgets/shortcuts { Command }
import ../desk
import ../typing

type Shortcut = undo | redo

const commands = [
  Command { id: Shortcut.undo, label: "Undo", keys: "mod+z" },
  Command { id: Shortcut.redo, label: "Redo", keys: "mod+shift+z" },
]

var listener = shortcuts.Listener()

// A key never leaves a dialog, so each dialog calls this, as well as the page.
pub fn run_shortcut(key: KeyEvent) {
  // The listener leaves these keys to any text field, even one that has nothing to undo.
  in_text_field = key.in_text_field and typing.has_keys()
  shortcut = @listener.press(KeyEvent { ..key, in_text_field }, commands) else return
  match shortcut {
    :undo => desk.step_back()
    :redo => desk.step_forward()
  }
}

pub view HistoryButtons() {
  <button
    class="ghost icon"
    aria-label="Undo"
    data-tip="Undo"
    disabled={not desk.can_undo}
    on.click={desk.step_back()}
  >
    <Icon name={icons.undo_2}/>
  </button>
  <button
    class="ghost icon"
    aria-label="Redo"
    data-tip="Redo"
    disabled={not desk.can_redo}
    on.click={desk.step_forward()}
  >
    <Icon name={icons.redo_2}/>
  </button>
}
