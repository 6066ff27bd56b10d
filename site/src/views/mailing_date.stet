import ../desk
import ../rules/day { Day }
import ./download_gate { GatedInput }

// A date that's picked from the calendar counts at once. One that's typed passes through others on
// the way, so it waits for Enter or for the focus to leave, as a number does.
pub view MailingDate(date: Day) {
  var entered: Day? = date
  var is_key_down = false

  task follow_date {
    restart on date

    @entered = date
  }

  fn move() {
    @is_key_down = false
    chosen = @entered else return
    if chosen != date { desk.change(it => it.move_mailing(chosen)) }
  }

  <label>
    "Mailing date"
    <GatedInput
      type="date"
      class="date"
      required
      min="2000-01-01"
      max="2099-12-31"
      value={edit @entered}
      on.keydown={if event.key == "Enter" { move() } else { @is_key_down = true }}
      on.keyup={@is_key_down = false}
      on.change={if not @is_key_down { move() }}
      on.blur={move()}
    />
  </label>
}
