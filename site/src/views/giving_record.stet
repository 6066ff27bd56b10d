// A supporter's gifts and pledges, which can be changed to see what the rules make of them.
import browser
import icons { Icon }
import locale
import widgets/toasts
import ../desk
import ../rules/day { day_before }
import ../rules/money { Usd, usd_text }
import ../rules/supporter { Basis, Gift, Pledge, Supporter }
import ../typing
import ./dropped_entries { watch_refund }
import ./record_forms { GiftForm, PledgeForm }

pub view GivingRecord(person: Supporter) {
  <dl class="bases">
    for basis in Basis.all {
      <div>
        <dt>"Their {basis.name} gift"</dt> <dd>
          {person.gift_size(basis).map(usd_text) else "None"}
        </dd>
      </div>
    }
  </dl>
  <p class="hint">
    "A gift counts for what's left after its refund. The typical one is the middle one by size."
  </p>
  <h3>"Gifts"</h3>
  <RemovableList class="gifts" items={person.gifts} empty="They haven't given yet.">
    view row(at, gift) { <GiftRow person={person} at={at} gift={gift}/> }
  </RemovableList>
  <GiftForm person={person}/>
  <h3>"Pledges"</h3>
  <RemovableList class="pledges" items={person.pledges} empty="They have no payments to come.">
    view row(at, pledge) { <PledgeRow person={person} at={at} pledge={pledge}/> }
  </RemovableList>
  <PledgeForm person={person}/>
}

// A file may give one ID thousands of gifts or pledges. Past this, only those in view are drawn.
const most_drawn = 200

// The size is in each row's key, so that a double click can't also remove the row that moves up.
view RemovableList<T: Copy + Owned>(items: [T], empty: Str, row: view(Int, T), ...ul) {
  <ul tabindex="-1" ...>
    // A loop's `row_height` can't depend on a condition.
    if items.size <= most_drawn {
      for at, item in items key (items.size, at) { row(at, item) }
    } else {
      for at, item in items key (items.size, at) row_height 40 { row(at, item) }
    }
    if items.is_empty() { <li class="muted">{empty}</li> }
  </ul>
}

view GiftRow(person: Supporter, at: Int, gift: Gift) {
  fn set_refund(refunded: Usd) {
    changed = gift.with_refund(refunded) else {
      toasts.show("A refund of this gift is from $0 to {usd_text(gift.amount)}.", kind: :warning)
      return
    }

    place = at
    desk.change_supporter(person, it => it.gifts[place] = changed)
  }

  <li>
    <p>
      <b>{usd_text(gift.amount)}</b>
      if desk.mailing_date is some(mailing) {
        " on " <span class="date">{locale.date(day_before(mailing, gift.days_ago))}</span>
      } else if gift.days_ago == 0 {
        " today"
      } else {
        ", {gift.days_ago.with_noun("day", "days")} ago"
      }
    </p>
    <span class="muted">"Refunded $"</span>
    <input
      aria-label="Refund of gift {at + 1}"
      inputmode="decimal"
      value={some(gift.refunded)}
      on.change={set_refund(value else 0)}
      on.keydown.escape={typing.abandon()}
      on.mount={await watch_refund(element, person.name)}
    />
    <button
      class="ghost icon small"
      aria-label="Remove gift {at + 1}"
      on.click={desk.change_supporter(person, it => _ = it.gifts.remove(at))}
    >
      <Icon name={icons.trash_2}/>
    </button>
  </li>
}

view PledgeRow(person: Supporter, at: Int, pledge: Pledge) {
  <li>
    <p>
      <b>{usd_text(pledge.monthly)}</b>
      " a month, with {pledge.payments_left.with_noun("payment", "payments")} to come"
    </p>
    <button
      class="ghost icon small"
      aria-label="Remove pledge {at + 1}"
      on.click={desk.change_supporter(person, it => _ = it.pledges.remove(at))}
    >
      <Icon name={icons.trash_2}/>
    </button>
  </li>
}
