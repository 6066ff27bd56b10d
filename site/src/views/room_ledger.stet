import ../rules/campaign { Entry }
import ../rules/money { Usd, percent_of, usd_text }

pub view RoomLedger(entry: Entry, limit: Usd) {
  person = entry.supporter
  room = entry.suggestion.room
  highest = entry.suggestion.highest()
  whole = max(limit, person.counted())

  <div class="room-bar" aria-hidden="true">
    <span class="kept" style.width="{percent_of(person.kept(), whole)}%"></span>
    <span class="pledged" style.width="{percent_of(person.pledged(), whole)}%"></span>
    <span class="asked" style.width="{percent_of(highest, whole)}%"></span>
    <i style.left="{percent_of(limit, whole)}%"></i>
  </div>
  <RoomLegend/>
  <dl class="ledger">
    <div><dt>"Contribution limit"</dt> <dd>{usd_text(limit)}</dd></div>
    <div><dt>"Minus gifts received"</dt> <dd>{usd_text(person.given())}</dd></div>
    <div><dt>"Plus refunds"</dt> <dd>{usd_text(person.refunded())}</dd></div>
    <div><dt>"Minus pledge payments to come"</dt> <dd>{usd_text(person.pledged())}</dd></div>
    <div class="total"><dt>"Room left"</dt> <dd class.danger={room < 0}>{usd_text(room)}</dd></div>
  </dl>
}

pub view RoomLegend() {
  <ul class="legend">
    <li class="kept">"Net gifts"</li>
    <li class="pledged">"Pledged"</li>
    <li class="asked">"Largest suggestion"</li>
    <li class="limit-key">"Limit"</li>
  </ul>
}
