import ../rules/campaign { Entry }
import ../rules/money { Usd, usd_text }

pub view RoomLedger(entry: Entry, limit: Usd) {
  person = entry.supporter
  room = entry.suggestion.room
  highest = Usd(entry.suggestion.amounts.last() else 0)
  whole = max(limit, person.kept() + person.pledged())

  <div class="room-bar" aria-hidden="true">
    <span class="kept" style.width="{percent(person.kept(), whole)}%"></span>
    <span class="pledged" style.width="{percent(person.pledged(), whole)}%"></span>
    <span class="asked" style.width="{percent(highest, whole)}%"></span>
    <i style.left="{percent(limit, whole)}%"></i>
  </div>
  <RoomLegend/>
  <dl class="ledger">
    <div><dt>"Contribution limit"</dt> <dd>{usd_text(limit)}</dd></div>
    <div><dt>"Less gifts received"</dt> <dd>{usd_text(person.given())}</dd></div>
    <div><dt>"Plus refunds"</dt> <dd>{usd_text(person.refunded())}</dd></div>
    <div><dt>"Less pledge payments to come"</dt> <dd>{usd_text(person.pledged())}</dd></div>
    <div class="total"><dt>"Room left"</dt> <dd class.danger={room < 0}>{usd_text(room)}</dd></div>
  </dl>
}

pub view RoomLegend() {
  <ul class="legend">
    <li class="kept">"Net gifts"</li>
    <li class="pledged">"Pledged"</li>
    <li class="asked">"Largest suggestion"</li>
    <li class="limit-key">"Limit"</li>
  </ul>
}

// Returns a length for a bar, to a tenth of a percent.
pub fn percent(part: Usd, whole: Usd) -> F64 { (F64(part) * 1000.0 / F64(whole)).round() / 10.0 }
