// Runs a plan for one supporter. Every amount that the page shows or exports comes from `suggest`.
import ./asks { Draft, fit, fits_agree, is_fitted, is_rising, is_separated, separate }
import ./clause { Action, Effect, is_effect, is_member }
import ./featured { feature, is_featured }
import ./figures { is_friendly }
import ./money { Usd }
import ./plan { Plan }
import ./supporter { Supporter, cents_counted, cents_kept }

pub data Suggestion {
  // One for each clause in order, as far as the first that skips the supporter.
  effects: List<Effect>,
  room: Usd,
  // The amounts before the limit is applied. There are none if the supporter was skipped.
  wanted: List<Int> = [],
  // The card as it would be with no featured amount.
  fitted: List<Int> = [],
  // The card that's sent.
  amounts: List<Int> = [],
}

pub table Outcome | label: Str {
  in_full         | "All three fit"
  trimmed         | "Trimmed to fit"
  no_room         | "Nothing fits"
  skipped         | "Skipped"
}

pub fn suggest(plan: Plan, supporter: Supporter) -> Suggestion {
  spec cents_left = plan.limit.units - cents_counted(supporter)

  // First come the brief's three rules.

  // Nobody who gives a suggested amount goes past the limit, even once their pledges are paid.
  claim every amount in result.amounts {
    cents_counted(supporter) + amount * 100 <= plan.limit.units
  }

  // There are at most three amounts, and they're distinct and rising.
  claim result.amounts.size <= 3 and is_rising(result.amounts)

  // However high the clauses aim, a card is short only for lack of room, unless amounts are to be
  // left out. A short one holds the smallest amount and each friendly figure above it that fits.
  claim if not is_skipped(plan, supporter)
      and plan.fallback != :nothing
      and result.amounts.size < 3 {
    every dollars: Int {
      is_figure =
        dollars == plan.smallest or (dollars > plan.smallest and is_friendly(plan.figures, dollars))
      if is_figure and dollars * 100 <= cents_left { result.amounts.has(dollars) }
    }
  }

  // Next is how a card is made, in the order of its steps.

  // Their room is what their gifts, less refunds, and their pledges leave of the limit.
  claim result.room.units == cents_left

  // The amounts are the ones that the plan calls for. The clauses run in order as far as the first
  // skip, and what the last one leaves is separated, and then fitted into the room.
  claim follows_clauses(result.effects, plan, supporter)
  claim if is_skipped(plan, supporter) {
    result.effects.find(:skipped) == result.effects.size - 1
  } else {
    result.effects.size == plan.clauses.size
      and is_separated(
        result.wanted,
        draft_after(result.effects, plan),
        plan.smallest,
        plan.figures,
      )
      and is_fitted(
        result.fitted, result.wanted, cents_left, plan.smallest, plan.figures, plan.fallback,
      )
  }

  // The featured amount comes last. With none, the card is the one that was fitted.
  claim if plan.featured is some(featured) {
    is_featured(result.amounts, result.fitted, featured, cents_left, plan.smallest)
  } else {
    result.amounts == result.fitted
  }

  // The rest are harms that must never happen, whatever those steps say.

  // A skip holds wherever it stands among the clauses, so a recent giver isn't asked again.
  claim if is_skipped(plan, supporter) { result.amounts.is_empty() and result.wanted.is_empty() }
  claim every clause in plan.clauses {
    if clause.is_on and clause.action is :skip and clause.audience is :recent(days) {
      result.amounts.is_empty()
        or every gift in supporter.gifts { gift.days_ago > days or gift.refunded == gift.amount }
    }
  }

  // Anyone else gets their own three amounts, unless the largest doesn't fit. Those that do fit
  // stay. Only the featured amount can change that afterward.
  claim if not is_skipped(plan, supporter) {
    result.wanted.size == 3
      and (result.fitted == result.wanted or result.wanted[2] * 100 > cents_left)
      and every amount in result.wanted {
        if amount * 100 <= cents_left { result.fitted.has(amount) }
      }
  }

  // No letter asks for too little.
  claim every amount in result.amounts { amount >= plan.smallest }

  // Unless a clause raises it, no letter opens above all of a supporter's gifts and the smallest
  // amount, except at the featured amount. The 50 cents are for rounding to the dollar.
  claim if not is_raised(plan, supporter) and result.amounts.first() is some(first) {
    is_modest(first * 100 - 50, plan, supporter) or first == plan.featured
  }

  // Only the clauses can put an amount at more than double the one before it. They must have left
  // it that high, to the nearest dollar, along with each one after it.
  claim every at in 1..result.wanted.size {
    drafted = draft_after(result.effects, plan)
    as_high = drafted.count(amount => amount.units + 50 >= result.wanted[at] * 100)
    result.wanted[at] <= 2 * result.wanted[at - 1] or as_high >= 3 - at
  }

  // Nor does filling a card ever ask for more than those amounts did.
  claim every amount in result.fitted {
    any other in result.wanted { amount <= other }
  }

  // The featured amount never changes who gets a letter, shortens a card or costs one more than one
  // amount, and it brings no other with it.
  claim result.amounts.is_empty() == result.fitted.is_empty()
  claim result.amounts.size >= result.fitted.size
  claim result.fitted.count(amount => not result.amounts.has(amount)) <= 1
  claim every amount in result.amounts { result.fitted.has(amount) or amount == plan.featured }

  // Only adding up gifts and pledges can overflow, and that takes more than a browser can store.
  claim never panics except [prelude.Slice.sum, Supporter.kept, Supporter.counted]

  room = supporter.room(plan.limit)
  var draft: Draft = [Usd(plan.smallest); 3]
  var effects = List<Effect>()
  for at, clause in plan.clauses {
    invariant effects.size == at and not effects.has(:skipped)
    invariant draft == draft_after(effects, plan) and follows_clauses(effects, plan, supporter)
    invariant is_modest(draft[0].units, plan, supporter) or is_raised(plan, supporter)

    effect = clause.effect(draft, supporter, plan.figures)
    effects.push(effect)
    if effect is :skipped { return Suggestion { effects, room } }
    if effect is :amounts(changed) { draft = changed }
  }

  wanted = separate(draft, plan.smallest, plan.figures)
  fitted = fit(wanted, room, plan.smallest, plan.figures, plan.fallback)
  amounts = if plan.featured is some(featured) {
    feature(fitted, featured, room, plan.smallest)
  } else {
    fitted
  }

  Suggestion { effects, room, wanted, fitted, amounts }
}

// The featured amount has no part in this.
pub fn Suggestion.outcome(self) -> Outcome {
  if @wanted.is_empty() { return :skipped }
  if @fitted.is_empty() { return :no_room }
  if @fitted == @wanted { :in_full } else { :trimmed }
}

// This is zero if there's no letter.
pub fn Suggestion.highest(self) -> Usd { Usd(@amounts.last() else 0) }

// Whether the clause at this place in the plan was applied to the supporter.
pub fn Suggestion.used_clause(self, place: Int) -> Bool {
  @effects.get(place) is some(:amounts(_) | :skipped)
}

spec fn is_skipped(plan: Plan, supporter: Supporter) -> Bool {
  any clause in plan.clauses {
    clause.is_on and clause.action is :skip and is_member(clause.audience, supporter)
  }
}

// The amounts that these effects leave. Everyone begins at the smallest amount.
spec fn draft_after(effects: [Effect], plan: Plan) -> Draft {
  last = effects.last() else return [Usd(plan.smallest); 3]
  if last is :amounts(draft) { draft } else { draft_after(effects[..effects.size - 1], plan) }
}

// Whether each effect is what its clause does to the amounts that the clauses above it left.
spec fn follows_clauses(effects: [Effect], plan: Plan, supporter: Supporter) -> Bool {
  effects.size <= plan.clauses.size and every at, effect in effects {
    is_effect(effect, plan.clauses[at], draft_after(effects[..at], plan), supporter, plan.figures)
  }
}

// Whether the action could lift the first amount above what the supporter has given.
spec fn can_raise(action: Action) -> Bool {
  match action {
    :start_from(_) | :skip => false
    :start_at(_) => true
    :scale(percent) => percent > 100
    :spread(percents) => percents[0] > 100
    :round(rounding) => rounding != :down
  }
}

spec fn is_raised(plan: Plan, supporter: Supporter) -> Bool {
  any clause in plan.clauses {
    clause.is_on and can_raise(clause.action) and is_member(clause.audience, supporter)
  }
}

// Whether a sum is within the smallest amount, or within one of the supporter's gifts.
spec fn is_modest(cents: Int, plan: Plan, supporter: Supporter) -> Bool {
  cents <= plan.smallest * 100 or any gift in supporter.gifts { cents <= cents_kept(gift) }
}

// The clauses can be followed in only one way, whatever is featured.
proof fn effects_agree(
  first: [Effect],
  second: [Effect],
  plan: Plan,
  supporter: Supporter,
  count: Int,
) {
  spec blank = Plan { ..plan, featured: none }

  require follows_clauses(first, plan, supporter) and follows_clauses(second, blank, supporter)
  require 0 <= count <= first.size and count <= second.size

  claim first[..count] == second[..count]
  claim draft_after(first[..count], plan) == draft_after(second[..count], blank)

  if count > 0 { effects_agree(first, second, plan, supporter, count - 1) }
}

// The card before the featured amount, and so the outcome, is just what a blank field would give.
pub proof fn featuring_comes_last(plan: Plan, supporter: Supporter) {
  spec given = suggest(plan, supporter)
  spec blank = suggest(Plan { ..plan, featured: none }, supporter)
  claim given.fitted == blank.amounts and given.outcome() == blank.outcome()

  if not is_skipped(plan, supporter) {
    effects_agree(given.effects, blank.effects, plan, supporter, plan.clauses.size)
    prove given.wanted == blank.wanted
    fits_agree(
      given.fitted, blank.fitted, given.wanted, given.room.units, plan.smallest, plan.figures,
      plan.fallback,
    )
  }
}
