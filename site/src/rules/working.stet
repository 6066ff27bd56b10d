// Puts a suggestion into words, a step at a time. It works out no amounts of its own.
import ./clause { Clause, Effect }
import ./money { Usd, dollars_text, usd_text }
import ./plan { Plan }
import ./suggestion { Suggestion }

// `amounts` is what the step left, and is empty if it did nothing or left nothing.
pub data Step { title: Text, note: Text = "", amounts: List<Usd> = [], is_idle: Bool = false }

pub fn steps(plan: Plan, suggestion: Suggestion) -> List<Step> {
  // This holds of anything that `suggest` gives for this plan.
  require plan.featured is not none or suggestion.amounts == suggestion.fitted

  // The working ends at the amounts that are on the reply card.
  claim if suggestion.wanted.size > 0 {
    result.last() is some(last)
      and last.amounts.map(amount => amount.units) == suggestion.amounts.map(amount => amount * 100)
  }

  var found: List<Step> = [
    Step { title: "Begin at the smallest amount", amounts: List.filled(3, Usd(plan.smallest)) },
  ]
  for at, effect in suggestion.effects { found.push(clause_step(plan.clauses[at], effect)) }
  if suggestion.outcome() != :skipped {
    found.push(Step {
      title: "Make them distinct and rising, from {dollars_text(plan.smallest)} up",
      amounts: suggestion.wanted.map(amount => Usd(amount)),
    })

    found.push(Step {
      title: "Keep within the limit",
      note: fitting_note(plan, suggestion),
      amounts: suggestion.fitted.map(amount => Usd(amount)),
    })
  }

  if plan.featured is some(featured) {
    found.push(Step {
      title: "Put the featured amount on the card",
      note: featuring_note(featured, plan, suggestion),
      amounts: suggestion.amounts.map(amount => Usd(amount)),
    })
  }

  found
}

fn clause_step(clause: Clause, effect: Effect) -> Step {
  title = clause.sentence()
  match effect {
    :amounts(draft) => Step { title, amounts: draft[..] }
    :skipped => Step { title, note: "They get no letter this time." }
    :switched_off => Step { title, note: "It's switched off.", is_idle: true }
    :not_for_them => Step { title, note: "That isn't them.", is_idle: true }
    :no_gift_to_use => Step { title, note: "They have no gift to start from.", is_idle: true }
  }
}

fn fitting_note(plan: Plan, suggestion: Suggestion) -> Text {
  room = usd_text(suggestion.room)
  dropped = suggestion.wanted.filter(amount => not suggestion.fitted.has(amount))
  if dropped.is_empty() { return "All three fit in the {room} that's left." }

  loss = if dropped.size == 1 {
    "{listed(dropped)} doesn't fit"
  } else {
    "{listed(dropped)} don't fit"
  }

  if suggestion.room < 0 {
    return "Gifts and pledges are already {usd_text(-suggestion.room)} past it. {loss}."
  }

  added = suggestion.fitted.filter(amount => not suggestion.wanted.has(amount))
  gain = match added.size {
    0 => ""
    1 => ", so {listed(added)} is offered instead"
    else => ", so {listed(added)} are offered instead"
  }

  note = "{loss} in the {room} that's left{gain}."
  if suggestion.fitted.size == 3 { note } else { "{note} {why_short(plan, suggestion.room)}" }
}

fn why_short(plan: Plan, room: Usd) -> Text {
  smallest = dollars_text(plan.smallest)
  if room < Usd(plan.smallest) {
    return "There's no room even for the smallest amount, {smallest}."
  }

  if plan.fallback == :nothing { return "You chose to just leave out what doesn't fit." }
  "No other friendly figure fits, from the smallest amount of {smallest} up."
}

fn featuring_note(featured: Int, plan: Plan, suggestion: Suggestion) -> Text {
  if suggestion.amounts.is_empty() {
    return "They get no letter, so there's no card to put it on."
  }

  dollars = dollars_text(featured)
  if suggestion.fitted.has(featured) { return "{dollars} is already there." }
  if suggestion.amounts.has(featured) {
    replaced = suggestion.fitted.first_where(amount => not suggestion.amounts.has(amount))
      else return "{dollars} was added."
    return "{dollars} took the place of {dollars_text(replaced)}."
  }

  if featured < plan.smallest {
    return "{dollars} is under the smallest amount, {dollars_text(plan.smallest)}, so it was left off."
  }

  "{dollars} doesn't fit in the {usd_text(suggestion.room)} that's left, so it was left off."
}

fn listed(amounts: [Int]) -> Text {
  var texts = amounts.map(dollars_text)
  last = texts.pop() else return ""
  if texts.is_empty() { last } else { "{texts.join(", ")} and {last}" }
}
