// Knows what has been typed in a field and not entered. Two things go by that: who gets the keys
// for Undo (undo_keys.stet), and the notice of a lost refund (views/dropped_entries.stet).
import browser

// The field's text before this typing began, and as it was left by the last key.
pub data Typing { field: HTMLInputElement, before: Text, latest: Text }

var current: Typing? = none

// Only the field that was last typed in counts, and only until the page rewrites it.
pub fn unfinished() -> Typing? {
  typing = try @current
  if typing.field.value == typing.latest { typing } else { none }
}

pub fn unfinished_in(field: HTMLInputElement) -> Typing? {
  typing = try unfinished()
  if typing.field == field { typing } else { none }
}

// A change to the campaign either enters the typing or comes after it. Either way it's then the
// change that Ctrl+Z takes back, and there's no lost refund to tell of.
pub fn end_at_change() { @current = none }

// Typing that's given up on purpose brings no notice.
pub fn abandon() { @current = none }

// Whether this is the browser's own undo or redo, by a key or from a menu.
pub fn is_history_step(event: InputEvent) -> Bool {
  event.input_type is "historyUndo" | "historyRedo"
}

pub fn watch_fields() {
  document.on_beforeinput(event => {
    field = event.target?.as<HTMLInputElement>() else return
    if not is_history_step(event) and unfinished_in(field) is none {
      @current = Typing { field, before: field.value, latest: field.value }
    }
  })

  document.on_input(event => {
    field = event.target?.as<HTMLInputElement>() else return

    // A date gives no warning before it changes, and has no undo of its own.
    before = if @current is some(typing) and typing.field == field {
      typing.before
    } else {
      field.value
    }

    @current = Typing { field, before, latest: field.value }
  })
}
