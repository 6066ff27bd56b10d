// A clause does one thing to the three amounts of the supporters that it's for.
import ./asks { Draft, DraftAmount }
import ./figures { Figures, Rounding }
import ./money { Dollars, Usd, dollars_text }
import ./supporter { Basis, DaysAgo, Supporter, cents_kept }

// Scaling stops here, far above any limit, so that no run of clauses can overflow.
const most_scaled: Usd = 1_000_000_000

pub type Percent = Int where 1 <= it <= 1000, "Enter a whole percentage, from 1 to 1,000."

pub type Audience =
  | everyone
  | recent(days: DaysAgo)
  | lapsed(days: DaysAgo)
  | no_gift
  | one_gift
  | repeat
  | pledging
  | major(least: Dollars)

pub type Action =
  | start_from(Basis)
  | start_at(Dollars)
  | scale(Percent)
  | spread([Percent; 3])
  | round(Rounding)
  | skip

pub data Clause { key id: Int, action: Action, audience: Audience = :everyone, is_on: Bool = true }

// What a clause did for one supporter.
pub type Effect = switched_off | not_for_them | no_gift_to_use | skipped | amounts(Draft)

// Who's in each group. It reads the supporter's record directly, and shares no helper with the
// code.
pub spec fn is_member(audience: Audience, supporter: Supporter) -> Bool {
  gifts = supporter.gifts
  times_given = gifts.count(gift => cents_kept(gift) > 0)
  match audience {
    :everyone => true
    :recent(days) => any gift in gifts { cents_kept(gift) > 0 and gift.days_ago <= days }
    :lapsed(days) => times_given > 0
      and every gift in gifts { cents_kept(gift) == 0 or gift.days_ago > days }
    :no_gift => times_given == 0
    :one_gift => times_given == 1
    :repeat => times_given >= 2
    :pledging => supporter.pledges.size > 0
    :major(least) => any gift in gifts { cents_kept(gift) >= least * 100 }
  }
}

// A plan with a clause for each of three such groups misses nobody, and treats nobody twice.
pub proof fn groups_leave_no_gap(supporter: Supporter, days: DaysAgo) {
  claim [Audience.no_gift, :recent(days), :lapsed(days)].count(group => is_member(group, supporter))
    == 1
  claim [Audience.no_gift, :one_gift, :repeat].count(group => is_member(group, supporter)) == 1
}

pub fn Audience.includes(self, supporter: Supporter) -> Bool {
  claim result == is_member(self, supporter)

  gifts = supporter.kept_gifts()
  match self {
    :everyone => true
    :recent(days) => gifts.any(gift => gift.days_ago <= days)
    :lapsed(days) => not gifts.is_empty() and gifts.all(gift => gift.days_ago > days)
    :no_gift => gifts.is_empty()
    :one_gift => gifts.size == 1
    :repeat => gifts.size > 1
    :pledging => not supporter.pledges.is_empty()
    :major(least) => gifts.any(gift => gift.kept() >= Usd(least))
  }
}

// Whether `after` is that percentage of `before`, to the nearest cent. Half a cent goes up, and
// anything over $1,000,000,000 stops there.
spec fn is_scaled(before: Usd, percent: Int, after: Usd) -> Bool {
  exact = min(before.units * percent, 1_000_000_000 * 100 * 100)
  -50 < after.units * 100 - exact <= 50
}

// Whether the action turns `before` into `after`. The claims on `gift_size` and `round` say just
// what those two return.
spec fn is_done(
  action: Action,
  before: Draft,
  after: Draft,
  supporter: Supporter,
  figures: Figures,
) -> Bool {
  every at in 0..3 {
    match action {
      :start_from(basis) => supporter.gift_size(basis) == after[at]
      :start_at(dollars) => after[at].units == dollars * 100
      :scale(percent) => is_scaled(before[at], percent, after[at])
      :spread(percents) => is_scaled(before[at], percents[at], after[at])
      :round(rounding) => after[at].units == figures.round(before[at], rounding) * 100
      :skip => false
    }
  }
}

// Whether this is what the clause should do for a supporter whose amounts are `before`.
pub spec fn is_effect(
  effect: Effect,
  clause: Clause,
  before: Draft,
  supporter: Supporter,
  figures: Figures,
) -> Bool {
  applies = clause.is_on and is_member(clause.audience, supporter)
  match effect {
    :switched_off => not clause.is_on
    :not_for_them => clause.is_on and not applies
    :no_gift_to_use =>
      applies and clause.action is :start_from(_) and is_member(:no_gift, supporter)
    :skipped => applies and clause.action is :skip
    :amounts(after) => applies and is_done(clause.action, before, after, supporter, figures)
  }
}

pub fn Clause.effect(self, draft: Draft, supporter: Supporter, figures: Figures) -> Effect {
  claim is_effect(result, self, draft, supporter, figures)
  claim never panics

  if not @is_on { return :switched_off }
  if not @audience.includes(supporter) { return :not_for_them }

  match @action {
    :start_from(basis) => {
      size = supporter.gift_size(basis) else return :no_gift_to_use
      :amounts([size; 3])
    }
    :start_at(dollars) => :amounts([Usd(dollars); 3])
    :scale(percent) => :amounts(draft_by(at => scaled(draft[at], percent)))
    :spread(percents) => :amounts(draft_by(at => scaled(draft[at], percents[at])))
    :round(rounding) => :amounts(draft_by(at => Usd(figures.round(draft[at], rounding))))
    :skip => :skipped
  }
}

fn draft_by(amount_at: fn(Int) -> DraftAmount) -> Draft {
  [amount_at(0), amount_at(1), amount_at(2)]
}

fn scaled(amount: DraftAmount, percent: Percent) -> DraftAmount {
  claim is_scaled(amount, percent, result)

  min((amount * percent).div(100, :half_up), most_scaled)
}

pub fn Clause.sentence(self) -> Text { "{action_text(@action)}, for {audience_text(@audience)}" }

fn action_text(action: Action) -> Text {
  match action {
    :start_from(basis) => "Start from their {basis.name} gift"
    :start_at(dollars) => "Start at {dollars_text(dollars)}"
    :scale(percent) => "Scale all three to {percent}%"
    :spread(percents) => "Spread to {percents[0]}%, {percents[1]}% and {percents[2]}%"
    :round(rounding) => "Round {rounding.phrase} friendly figure"
    :skip => "Skip this mailing"
  }
}

fn audience_text(audience: Audience) -> Text {
  match audience {
    :everyone => "everyone"
    :recent(days) => "givers in the last {days.with_noun("day", "days")}"
    :lapsed(days) => "givers quiet over {days.with_noun("day", "days")}"
    :no_gift => "those yet to give"
    :one_gift => "one-time givers"
    :repeat => "repeat givers"
    :pledging => "those with a pledge"
    :major(least) => "those with a gift of {dollars_text(least)} or more"
  }
}
