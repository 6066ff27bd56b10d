// A supporter's gifts and pledges, which can be changed to see what the rules make of them.
import browser
import icons { Icon }
import locale
import widgets/toasts
import ../desk
import ../rules/day { Age, Day, age_at, day_before }
import ../rules/money { Amount, Usd, usd_text }
import ../rules/supporter { Basis, DaysAgo, Gift, Payments, Pledge, Supporter }
import ../typing

// A file may give one ID thousands of gifts or pledges. Past this, only those in view are drawn.
const most_drawn = 200

pub view GivingRecord(person: Supporter) {
  <dl class="bases">
    for basis in Basis.all {
      <div>
        <dt>"Their {basis.name} gift"</dt> <dd>
          {person.gift_size(basis).map(usd_text) else "None"}
        </dd>
      </div>
    }
  </dl>
  <p class="hint">
    "A gift counts for what's left after its refund. The typical one is the middle one by size."
  </p>
  <h3>"Gifts"</h3>
  <ul class="gifts" tabindex="-1">
    // The size is in the key, so that a double click can't also remove the row that moves up.
    if person.gifts.size <= most_drawn {
      for at, gift in person.gifts key (person.gifts.size, at) {
        <GiftRow person={person} at={at} gift={gift}/>
      }
    } else {
      for at, gift in person.gifts key (person.gifts.size, at) row_height 40 {
        <GiftRow person={person} at={at} gift={gift}/>
      }
    }
    if person.gifts.is_empty() { <li class="muted">"They haven't given yet."</li> }
  </ul>
  <GiftForm person={person}/>
  <h3>"Pledges"</h3>
  <ul class="pledges" tabindex="-1">
    if person.pledges.size <= most_drawn {
      for at, pledge in person.pledges key (person.pledges.size, at) {
        <PledgeRow person={person} at={at} pledge={pledge}/>
      }
    } else {
      for at, pledge in person.pledges key (person.pledges.size, at) row_height 40 {
        <PledgeRow person={person} at={at} pledge={pledge}/>
      }
    }
    if person.pledges.is_empty() { <li class="muted">"They have no payments to come."</li> }
  </ul>
  <PledgeForm person={person}/>
}

view GiftRow(person: Supporter, at: Int, gift: Gift) {
  fn set_refund(refunded: Usd) {
    changed = gift.with_refund(refunded) else {
      toasts.show("A refund of this gift is from $0 to {usd_text(gift.amount)}.", kind: :warning)
      return
    }

    place = at
    desk.change_supporter(person, it => it.gifts[place] = changed)
  }

  // A field that's taken away while it has the focus is never left, so its typing isn't entered.
  fn tell_if_dropped(field: HTMLInputElement) {
    on_exit(() => if typing.text_in(field) is some(typed) {
      refund = if typed.is_blank() { "The blank refund" } else { "The refund “{typed}”" }
      toasts.show("{refund} for {person.name} wasn't entered.", kind: :warning)
    })
    await until false
  }

  <li>
    <p>
      <b>{usd_text(gift.amount)}</b>
      if desk.mailing_date is some(mailing) {
        " on " <span class="date">{locale.date(day_before(mailing, gift.days_ago))}</span>
      } else if gift.days_ago == 0 {
        " today"
      } else {
        ", {gift.days_ago.with_noun("day", "days")} ago"
      }
    </p>
    <span class="muted">"Refunded $"</span>
    <input
      aria-label="Refund of gift {at + 1}"
      inputmode="decimal"
      value={some(gift.refunded)}
      on.change={set_refund(value else 0)}
      on.keydown.escape={typing.finish()}
      on.mount={await tell_if_dropped(element)}
    />
    <button
      class="ghost icon small"
      aria-label="Remove gift {at + 1}"
      on.click={desk.change_supporter(person, it => _ = it.gifts.remove(at))}
    >
      <Icon name={icons.trash_2}/>
    </button>
  </li>
}

view PledgeRow(person: Supporter, at: Int, pledge: Pledge) {
  <li>
    <p>
      <b>{usd_text(pledge.monthly)}</b>
      " a month, with {pledge.payments_left.with_noun("payment", "payments")} to come"
    </p>
    <button
      class="ghost icon small"
      aria-label="Remove pledge {at + 1}"
      on.click={desk.change_supporter(person, it => _ = it.pledges.remove(at))}
    >
      <Icon name={icons.trash_2}/>
    </button>
  </li>
}

view GiftForm(person: Supporter) {
  var amount: Amount? = none
  var days_ago: DaysAgo? = 0
  var date: Day? = desk.mailing_date

  live age: Age? = if desk.mailing_date is some(mailing) {
    @date.map(it => age_at(mailing, it))
  } else {
    @days_ago
  }

  fn add() {
    gift = Gift { amount: @amount else return, days_ago: @age else return }
    desk.change_supporter(person, it => it.add_gift(gift))
    @amount = none
  }

  <form on.submit={add()}>
    <label>
      "Gift in dollars"
      <input inputmode="decimal" data-own-undo={@amount.map(_ => "")} value={edit @amount}/>
    </label>
    if desk.mailing_date is none {
      <label>"Days ago" <input inputmode="numeric" value={edit @days_ago}/></label>
    } else {
      <label>
        "Date" <input type="date" min="2000-01-01" max="2099-12-31" value={edit @date}/>
      </label>
    }
    <button disabled={@amount is none or @age is none}>"Add gift"</button>
  </form>
}

view PledgeForm(person: Supporter) {
  var monthly: Amount? = none
  var payments_left: Payments? = 6

  fn add() {
    pledge = Pledge { monthly: @monthly else return, payments_left: @payments_left else return }
    desk.change_supporter(person, it => it.pledges.push(pledge))
    @monthly = none
  }

  <form on.submit={add()}>
    <label>
      "Dollars a month"
      <input inputmode="decimal" data-own-undo={@monthly.map(_ => "")} value={edit @monthly}/>
    </label>
    <label>"Payments" <input inputmode="numeric" value={edit @payments_left}/></label>
    <button disabled={@monthly is none or @payments_left is none}>"Add pledge"</button>
  </form>
}
