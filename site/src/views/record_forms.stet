// The forms that add a gift or a pledge to a supporter's record.
import editing { Draft }
import fields
import ../desk
import ../rules/day { Age, Day, age_at }
import ../rules/money { Amount }
import ../rules/supporter { DaysAgo, Gift, Payments, Pledge, Supporter }
import ./dropped_entries { tell_not_added, when_removed }

const date_rule = message_of<Day>(refused: "1999-12-31")
const payments_rule = message_of<Payments>(refused: "0")

// These two differ from their types' messages, whose $ signs and commas a field may refuse.
const days_rule = "Enter from 0 to 9999 days."

const amount_rule =
  "Enter an amount such as 25, without the $. It may be from one cent to a million dollars."

// A type's message can't be a constant, so this gets it by offering text that the type refuses.
fn message_of<T: fields.Fields + Owned>(refused: Str) -> Text {
  var typed = Map<Text, Text>()
  typed[""] = refused
  "{fields.inspect<T>(typed)[0].problem else panic("the type refuses that")}"
}

pub view GiftForm(person: Supporter) {
  var days_ago: DaysAgo? = 0
  var date: Day? = desk.mailing_date

  live age: Age? = if desk.mailing_date is some(mailing) {
    @date.map(it => age_at(mailing, it))
  } else {
    @days_ago
  }

  <AddForm
    person={person}
    kind="gift"
    amount_label="Gift in dollars"
    button_label="Add gift"
    detail={@age.map(it => Detail.age(it))}
    detail_rule={if desk.has_own_list { date_rule } else { days_rule }}
  >
    if desk.has_own_list {
      <label>
        "Date" <input type="date" min="2000-01-01" max="2099-12-31" value={edit @date}/>
      </label>
    } else {
      <label>"Days ago" <input inputmode="numeric" value={edit @days_ago}/></label>
    }
  </AddForm>
}

pub view PledgeForm(person: Supporter) {
  var payments_left: Payments? = 6

  <AddForm
    person={person}
    kind="monthly pledge"
    amount_label="Dollars a month"
    button_label="Add pledge"
    detail={@payments_left.map(it => Detail.payments(it))}
    detail_rule={payments_rule}
  >
    <label>"Payments" <input inputmode="numeric" value={edit @payments_left}/></label>
  </AddForm>
}

// What a gift or a pledge has besides its amount.
type Detail = age(Age) | payments(Payments)

fn add_to(edit person: Supporter, amount: Amount, detail: Detail) {
  match detail {
    :age(days_ago) => person.add_gift(Gift { amount, days_ago })
    :payments(payments_left) => person.pledges.push(Pledge { monthly: amount, payments_left })
  }
}

// The children are the field for the detail, which is none while that field is refused.
// `kind` is what a notice calls the entry.
view AddForm(
  person: Supporter,
  kind: Str,
  amount_label: Str,
  button_label: Str,
  detail: Detail?,
  detail_rule: Str,
  children: view(),
) {
  // A draft keeps text that doesn't read, until it's mended or has been quoted.
  var amount = Draft<Amount>.blank()

  live is_refused = @amount.value() is none and not @amount.text().is_blank()

  task tell_if_dropped {
    await when_removed(() => tell_not_added(kind, @amount.text(), person.name))
  }

  fn add() {
    entered = @amount.value() else return
    chosen = detail else return
    if not desk.change_supporter(person, it => add_to(edit it, entered, chosen)) {
      tell_not_added(kind, @amount.text(), person.name)
    }

    @amount = Draft<Amount>.blank()
  }

  // A form that edits a draft must have a key, and starts afresh when it changes. This one never
  // does, since the sheet draws a new record for each person.
  <form edits={edit @amount} key={1} on.submit={add()}>
    <label>
      {amount_label}
      <input
        inputmode="decimal"
        aria-invalid={@is_refused}
        data-needs-adding=""
        value={edit @amount}
      />
    </label>
    children()
    <button disabled={@amount.value() is none or detail is none}>{button_label}</button>
    if @is_refused { <p class="refusal" role="alert">{amount_rule}</p> }
    if detail is none { <p class="refusal" role="alert">{detail_rule}</p> }
  </form>
}
