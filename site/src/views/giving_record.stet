// A supporter's gifts and pledges, which can be changed to see what the rules make of them.
import browser
import editing { Draft }
import icons { Icon }
import locale
import widgets/toasts
import ../desk
import ../rules/day { Age, Day, age_at, day_before }
import ../rules/money { Amount, Usd, usd_text }
import ../rules/supporter { Basis, DaysAgo, Gift, Payments, Pledge, Supporter }
import ../typing
import ./dropped_entries { tell_not_added, watch_refund, when_removed }

pub view GivingRecord(person: Supporter) {
  <dl class="bases">
    for basis in Basis.all {
      <div>
        <dt>"Their {basis.name} gift"</dt> <dd>
          {person.gift_size(basis).map(usd_text) else "None"}
        </dd>
      </div>
    }
  </dl>
  <p class="hint">
    "A gift counts for what's left after its refund. The typical one is the middle one by size."
  </p>
  <h3>"Gifts"</h3>
  <RemovableList class="gifts" items={person.gifts} empty="They haven't given yet.">
    view row(at, gift) { <GiftRow person={person} at={at} gift={gift}/> }
  </RemovableList>
  <GiftForm person={person}/>
  <h3>"Pledges"</h3>
  <RemovableList class="pledges" items={person.pledges} empty="They have no payments to come.">
    view row(at, pledge) { <PledgeRow person={person} at={at} pledge={pledge}/> }
  </RemovableList>
  <PledgeForm person={person}/>
}

// A file may give one ID thousands of gifts or pledges. Past this, only those in view are drawn.
const most_drawn = 200

// The size is in each row's key, so that a double click can't also remove the row that moves up.
view RemovableList<T: Copy + Owned>(items: [T], empty: Str, row: view(Int, T), ...ul) {
  <ul tabindex="-1" ...>
    // A loop's `row_height` can't depend on a condition.
    if items.size <= most_drawn {
      for at, item in items key (items.size, at) { row(at, item) }
    } else {
      for at, item in items key (items.size, at) row_height 40 { row(at, item) }
    }
    if items.is_empty() { <li class="muted">{empty}</li> }
  </ul>
}

view GiftRow(person: Supporter, at: Int, gift: Gift) {
  fn set_refund(refunded: Usd) {
    changed = gift.with_refund(refunded) else {
      toasts.show("A refund of this gift is from $0 to {usd_text(gift.amount)}.", kind: :warning)
      return
    }

    place = at
    desk.change_supporter(person, it => it.gifts[place] = changed)
  }

  <li>
    <p>
      <b>{usd_text(gift.amount)}</b>
      if desk.mailing_date is some(mailing) {
        " on " <span class="date">{locale.date(day_before(mailing, gift.days_ago))}</span>
      } else if gift.days_ago == 0 {
        " today"
      } else {
        ", {gift.days_ago.with_noun("day", "days")} ago"
      }
    </p>
    <span class="muted">"Refunded $"</span>
    <input
      aria-label="Refund of gift {at + 1}"
      inputmode="decimal"
      value={some(gift.refunded)}
      on.change={set_refund(value else 0)}
      on.keydown.escape={typing.finish()}
      on.mount={await watch_refund(element, person.name)}
    />
    <button
      class="ghost icon small"
      aria-label="Remove gift {at + 1}"
      on.click={desk.change_supporter(person, it => _ = it.gifts.remove(at))}
    >
      <Icon name={icons.trash_2}/>
    </button>
  </li>
}

view PledgeRow(person: Supporter, at: Int, pledge: Pledge) {
  <li>
    <p>
      <b>{usd_text(pledge.monthly)}</b>
      " a month, with {pledge.payments_left.with_noun("payment", "payments")} to come"
    </p>
    <button
      class="ghost icon small"
      aria-label="Remove pledge {at + 1}"
      on.click={desk.change_supporter(person, it => _ = it.pledges.remove(at))}
    >
      <Icon name={icons.trash_2}/>
    </button>
  </li>
}

const amount_rule =
  "Enter an amount such as 25, without the $. It may be from one cent to a million dollars."

// The amounts are drafts, which keep text that doesn't read until it's mended or has been quoted.
fn is_refused(amount: Draft<Amount>) -> Bool {
  amount.value() is none and not amount.text().is_blank()
}

view Refusal(rule: Str) { <p class="refusal" role="alert">{rule}</p> }

view GiftForm(person: Supporter) {
  var amount = Draft<Amount>.blank()
  var days_ago: DaysAgo? = 0
  var date: Day? = desk.mailing_date

  live age: Age? = if desk.mailing_date is some(mailing) {
    @date.map(it => age_at(mailing, it))
  } else {
    @days_ago
  }

  task tell_if_dropped {
    await when_removed(() => tell_not_added("gift", @amount.text(), person.name))
  }

  fn add() {
    gift = Gift { amount: @amount.value() else return, days_ago: @age else return }
    if not desk.change_supporter(person, it => it.add_gift(gift)) {
      tell_not_added("gift", @amount.text(), person.name)
    }

    @amount = Draft<Amount>.blank()
  }

  <form edits={edit @amount} key={1} on.submit={add()}>
    <AmountField label="Gift in dollars" amount={edit @amount}/>
    if desk.mailing_date is none {
      <label>"Days ago" <input inputmode="numeric" value={edit @days_ago}/></label>
    } else {
      <label>
        "Date" <input type="date" min="2000-01-01" max="2099-12-31" value={edit @date}/>
      </label>
    }
    <button disabled={@amount.value() is none or @age is none}>"Add gift"</button>
    if is_refused(@amount) { <Refusal rule={amount_rule}/> }
    if @days_ago is none { <Refusal rule="Enter from 0 to 9999 days."/> }
    if desk.mailing_date is not none and @date is none {
      <Refusal rule="Enter a date from 2000 to 2099."/>
    }
  </form>
}

view PledgeForm(person: Supporter) {
  var monthly = Draft<Amount>.blank()
  var payments_left: Payments? = 6

  task tell_if_dropped {
    await when_removed(() => tell_not_added("monthly pledge", @monthly.text(), person.name))
  }

  fn add() {
    pledge = Pledge {
      monthly: @monthly.value() else return,
      payments_left: @payments_left else return,
    }

    if not desk.change_supporter(person, it => it.pledges.push(pledge)) {
      tell_not_added("monthly pledge", @monthly.text(), person.name)
    }

    @monthly = Draft<Amount>.blank()
  }

  <form edits={edit @monthly} key={1} on.submit={add()}>
    <AmountField label="Dollars a month" amount={edit @monthly}/>
    <label>"Payments" <input inputmode="numeric" value={edit @payments_left}/></label>
    <button disabled={@monthly.value() is none or @payments_left is none}>"Add pledge"</button>
    if is_refused(@monthly) { <Refusal rule={amount_rule}/> }
    if @payments_left is none { <Refusal rule="Enter from 1 to 60 payments."/> }
  </form>
}

view AmountField(label: Str, edit amount: Draft<Amount>) {
  <label>
    {label}
    <input
      inputmode="decimal"
      aria-invalid={is_refused(@amount)}
      data-own-undo={if @amount.text() == "" { none } else { some("") }}
      value={edit @amount}
    />
  </label>
}
