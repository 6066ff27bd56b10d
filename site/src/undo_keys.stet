// Decides who gets Ctrl+Z and Ctrl+Shift+Z. They're the page's Undo and Redo, unless the field that
// has the focus keeps them. Then they're the browser's, and reach only the typing that's under way.
import browser
import widgets/shortcuts { Command }
import ./desk
import ./typing

// A field keeps the keys if it's a search box, or if something is typed and not entered. Typing
// ends at the next change, so text that's refused or is waiting to be added is looked for too.
fn focused_field_keeps_keys() -> Bool {
  focused = document.active_element else return false
  is_search_box = focused.matches("[type=search], [data-search-box]")
  is_refused = focused.matches(":invalid")
  is_waiting =
    focused.matches("[data-needs-adding]") and focused.as<HTMLInputElement>()?.value != ""
  is_search_box or typing.unfinished() is not none or is_refused or is_waiting
}

type Shortcut = undo | redo

const commands = [
  Command { id: Shortcut.undo, label: "Undo", keys: "mod+z" },
  Command { id: Shortcut.redo, label: "Redo", keys: "mod+shift+z" },
]

var listener = shortcuts.Listener()

// A key never leaves a dialog, so each dialog calls this, as well as the page.
pub fn handle(key: KeyEvent) {
  if key.in_text_field and focused_field_keeps_keys() { return }

  // The listener would leave these keys to any text field, so it isn't told of one.
  shortcut = @listener.press(KeyEvent { ..key, in_text_field: false }, commands) else return
  match shortcut {
    :undo => desk.step_back()
    :redo => desk.step_forward()
  }
}

// Chromium has one history for all of a page's fields, so left alone its undo goes on to rewrite
// numbers that were entered earlier. This hears its menus too, and any other keys that it has.
pub fn confine_browser_undo() {
  document.on_beforeinput(event => {
    if not typing.is_history_step(event) { return }
    field = event.target?.as<HTMLInputElement>() else return
    if not stays_within_typing(field, is_undo: event.input_type == "historyUndo") {
      event.prevent_default()
    }
  })
}

// Whether the browser's step would change only the typing that's under way in the focused field.
fn stays_within_typing(field: HTMLInputElement, is_undo: Bool) -> Bool {
  typed = typing.unfinished_in(field) else return false
  field.matches(":focus") and not (is_undo and field.value == typed.before)
}
