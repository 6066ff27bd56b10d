// A column for each supporter, which shows how near their largest suggestion takes them to the
// limit.
import ../desk
import ../rules/campaign { Entry }
import ../rules/money { Usd, percent_of, usd_text }
import ./room_ledger { RoomLegend }

pub view LimitChart() {
  live ordered =
    desk.entries.sorted_by(entry => (entry.supporter.counted(), entry.suggestion.highest()))
  live top = max(desk.plan.limit, @ordered.last()?.supporter.counted() else 0)

  <RoomLegend/>
  <div
    class="skyline"
    role="img"
    aria-label="Each supporter's gifts, pledges and largest suggestion, against the limit"
  >
    for entry in @ordered key entry.supporter.id { <Tower entry={entry} top={@top}/> }
    <div class="limit-line" style.bottom="{percent_of(desk.plan.limit, @top)}%">
      "{usd_text(desk.plan.limit)} limit"
    </div>
  </div>
  <p class="hint">
    "Each column is a supporter. Gifts and pledges may cross the line, but a suggestion never does."
  </p>
}

// A click here is a shortcut for the mouse. The table opens the same sheet from the keyboard.
view Tower(entry: Entry, top: Usd) {
  person = entry.supporter

  <div
    class="tower"
    role="presentation"
    data-tip="{person.name}: {usd_text(entry.suggestion.room)} of room"
    on.click={desk.open_sheet(person.id)}
  >
    <span class="kept" style.height="{percent_of(person.kept(), top)}%"></span>
    <span class="pledged" style.height="{percent_of(person.pledged(), top)}%"></span>
    <span class="asked" style.height="{percent_of(entry.suggestion.highest(), top)}%"></span>
  </div>
}
