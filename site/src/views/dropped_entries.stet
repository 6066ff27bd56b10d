// The notices for a refund, a gift or a pledge that's typed in a sheet and then doesn't count.
import browser
import widgets/toasts
import ../typing

// Waits for as long as the view or the element that awaits this is drawn, and then calls `tell`.
// That covers each way of leaving, from Close or a swipe to another tab's change.
pub fn when_removed(tell: later nonblocking fn()) {
  // Removal stops the wait, which never ends by itself, and the stop is what runs `on_exit`.
  on_exit(() => tell())
  await until false
}

// A field that's taken away while it has the focus is never left, so its typing isn't entered.
pub fn watch_refund(field: HTMLInputElement, name: Str) {
  await when_removed(() => if typing.unfinished_in(field)?.latest is some(typed) {
    refund = if typed.is_blank() { "The blank refund" } else { "The refund “{typed}”" }
    tell_of_loss("{refund} for {name} wasn't entered.")
  })
}

// `kind` is what the form adds, such as "gift". A blank form has nothing to lose.
pub fn tell_not_added(kind: Str, typed: Str, name: Str) {
  if not typed.is_blank() {
    tell_of_loss("The {kind} “{typed}” for {name} wasn't added.")
  }
}

// Another tab's change can drop typing while this one is hidden, and then the notice has to stay.
fn tell_of_loss(text: Str) {
  toasts.show(text, kind: :warning, duration: if Window.is_visible() { 5s } else { 0s })
}
