// Keeps the browser's own undo to the typing that's under way. Chromium has one history for all of
// a page's fields, so left alone it goes on to rewrite numbers that were entered earlier.
import browser

// The field's text before this typing began, and as it was left by the last key.
data Typing { field: HTMLInputElement, before: Text, latest: Text }

var current: Typing? = none

// Typing is over once the page has rewritten its field.
fn unfinished() -> Typing? {
  typing = try @current
  if typing.field.value == typing.latest { typing } else { none }
}

fn unfinished_in(field: HTMLInputElement) -> Typing? {
  typing = try unfinished()
  if typing.field == field { typing } else { none }
}

// What has been typed in the field and not entered, if it was the last to be typed in.
pub fn text_in(field: HTMLInputElement) -> Text? { unfinished_in(field)?.latest }

pub fn finish() { @current = none }

// Whether the keys for Undo and Redo are for the text of the field that has the focus, and not for
// the page. A field says `data-own-undo` if it's a search box, or holds what's yet to be added.
pub fn has_keys() -> Bool {
  focused = document.active_element else return false
  unfinished() is not none or focused.matches("[type=search], [data-own-undo], :invalid")
}

fn may_step(field: HTMLInputElement, is_undo: Bool) -> Bool {
  typing = unfinished_in(field) else return false
  field.matches(":focus") and not (is_undo and field.value == typing.before)
}

// These hear the browser's menus too, and any other keys that it has for them.
pub fn watch_fields() {
  document.on_beforeinput(event => {
    field = event.target?.as<HTMLInputElement>() else return
    if event.input_type is "historyUndo" | "historyRedo" {
      if not may_step(field, event.input_type == "historyUndo") { event.prevent_default() }
    } else if unfinished_in(field) is none {
      @current = Typing { field, before: field.value, latest: field.value }
    }
  })

  document.on_input(event => {
    field = event.target?.as<HTMLInputElement>() else return

    // A date gives no warning before it changes, and has no undo of its own.
    before = if @current is some(typing) and typing.field == field {
      typing.before
    } else {
      field.value
    }

    @current = Typing { field, before, latest: field.value }
  })
}
