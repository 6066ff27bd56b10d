// Makes up campaigns that use every kind of clause, group and fallback. Half feature an amount.
import random { Rng }
import ./asks { Fallback }
import ./campaign { Campaign }
import ./clause { Action, Audience, Clause, Percent }
import ./figures { Figures, Rounding }
import ./money { Amount, Dollars, Usd }
import ./plan { Plan }
import ./supporter { Basis, DaysAgo, Gift, Pledge, Supporter }

// The values are few and close together, so that ties, halves and exact fits are common.
const days: List<DaysAgo> = [0, 13, 14, 15, 180, 9999]
const sums: List<Amount> = [0.01, 10, 12.50, 24.99, 25, 25.50, 37.50, 100, 249.99, 250, 750]
const limits: List<Amount> = [24.99, 100, 350, 500.50, 1000, 1500, 1_000_000]
const margins: List<Usd> = [-0.01, 0, 0.99, 1, 5, 15]
const dollar_figures: List<Dollars> = [1, 10, 15, 25, 26, 50, 100, 250, 500, 750]
const featured_amounts: List<Dollars> = [1, 10, 15, 20, 25, 30, 75, 125, 250, 500, 1_000_000]
const percentages: List<Percent> = [1, 50, 75, 100, 110, 150, 200, 1000]

pub fn one_of<T: Copy + Owned>(edit rng: Rng, choices: [T]) -> T {
  choices[rng.below(choices.size)]
}

pub fn random_campaign(seed: Int) -> Campaign {
  var rng = random.new(seed)
  figure_count = rng.below(dollar_figures.size + 1)
  var chosen = Plan {
    limit: one_of(edit rng, limits),
    clauses: List.filled_by(rng.below(9), id => random_clause(edit rng, id)),
    smallest: one_of(edit rng, dollar_figures[..5]),
    figures: Figures { listed: rng.sample(dollar_figures, figure_count) },
    fallback: one_of(edit rng, Fallback.all),
  }

  var supporters = List.filled_by(16, id => random_supporter(edit rng, id))
  for edit person in supporters[12..] { leave_little_room(edit rng, edit person, chosen) }
  if rng.below(2) == 0 { chosen.featured = one_of(edit rng, featured_amounts) }
  Campaign { plan: chosen, supporters }
}

// A card is seldom short unless its room is near the smallest amount, so a pledge takes the rest.
fn leave_little_room(edit rng: Rng, edit person: Supporter, chosen: Plan) {
  left = Usd(chosen.smallest) + one_of(edit rng, margins)
  monthly = Amount.of(person.room(chosen.limit) - left) else return
  person.pledges.push(Pledge { monthly, payments_left: 1 })
}

fn random_clause(edit rng: Rng, id: Int) -> Clause {
  action: Action = match rng.below(10) {
    0 => :skip
    1..=3 => :start_from(one_of(edit rng, Basis.all))
    4 => :start_at(one_of(edit rng, dollar_figures))
    5 => :scale(one_of(edit rng, percentages))
    6 | 7 => :spread([
      one_of(edit rng, percentages),
      one_of(edit rng, percentages),
      one_of(edit rng, percentages),
    ])
    else => :round(one_of(edit rng, Rounding.all))
  }

  day = one_of(edit rng, days)
  groups: List<Audience> = [
    :recent(day),
    :lapsed(day),
    :no_gift,
    :one_gift,
    :repeat,
    :pledging,
    :major(250),
  ]
  audience = if rng.below(2) == 0 { one_of(edit rng, groups) } else { Audience.everyone }
  Clause { id, action, audience, is_on: rng.below(8) > 0 }
}

fn random_supporter(edit rng: Rng, id: Int) -> Supporter {
  gifts = List.filled_by(rng.below(5), _ => {
    amount = one_of(edit rng, sums)
    refunds: List<Usd> = [0, 0, 0, 0.01, amount.div(2, :down), amount]
    Gift { days_ago: one_of(edit rng, days), amount, refunded: one_of(edit rng, refunds) }
  })

  pledges = List.filled_by(one_of(edit rng, [0, 0, 0, 1, 2]), _ => Pledge {
    monthly: one_of(edit rng, sums),
    payments_left: 1 + rng.below(3),
  })

  Supporter { id, name: "Supporter {id}", gifts, pledges }
}
