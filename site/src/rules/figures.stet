// The friendly figures: the sums that look natural on a reply card.
import ./money { Dollars, Usd, whole_dollars }

// Its multiples are always friendly, so there's a figure to round to however short the list is.
pub const large_step = 500

// The list may be in any order.
pub data Figures { listed: List<Dollars> }

pub table Rounding | phrase: Str {
  nearest          | "to the nearest"
  up               | "up to a"
  down             | "down to a"
}

// This doesn't use `large_step`, so that a slip there can't change the claims too.
pub spec fn is_friendly(figures: Figures, dollars: Int) -> Bool {
  dollars % 500 == 0 or any figure in figures.listed { figure == dollars }
}

// Returns the largest friendly figure that isn't above `dollars`.
pub fn Figures.at_most(self, dollars: Int) -> Int {
  claim result <= dollars and is_friendly(self, result)
  claim every skipped in result + 1..=dollars { not is_friendly(self, skipped) }

  var best = dollars.floor_div(large_step) * large_step
  for figure in @listed {
    if best < figure <= dollars { best = figure }
  }

  best
}

// Returns the smallest friendly figure that's above `dollars`.
pub fn Figures.above(self, dollars: Int) -> Int {
  claim result > dollars and is_friendly(self, result)
  claim every skipped in dollars + 1..result { not is_friendly(self, skipped) }

  var best = (dollars.floor_div(large_step) + 1) * large_step
  for figure in @listed {
    if dollars < figure < best { best = figure }
  }

  best
}

// Whether `rival` would be a better answer than `chosen`. An amount that's halfway between two
// figures is nearest to the larger.
spec fn is_better(rival: Int, chosen: Int, amount: Usd, rounding: Rounding) -> Bool {
  rival_gap = (rival * 100 - amount.units).abs()
  chosen_gap = (chosen * 100 - amount.units).abs()
  match rounding {
    :down => chosen < rival and rival * 100 <= amount.units
    :up => chosen > rival and rival * 100 >= amount.units
    :nearest => rival_gap < chosen_gap or (rival_gap == chosen_gap and rival > chosen)
  }
}

pub fn Figures.round(self, amount: Usd, rounding: Rounding) -> Int {
  claim is_friendly(self, result)
  claim if rounding == :down { result * 100 <= amount.units }
  claim if rounding == :up { result * 100 >= amount.units }
  claim every rival: Int {
    if is_friendly(self, rival) { not is_better(rival, result, amount, rounding) }
  }

  // However few figures are listed, rounding never moves an amount by as much as $500.
  claim (result * 100 - amount.units).abs() < 500 * 100

  lower = @at_most(whole_dollars(amount))
  upper = @above(whole_dollars(amount - 0.01))
  match rounding {
    :down => lower
    :up => upper
    :nearest => if amount - Usd(lower) < Usd(upper) - amount { lower } else { upper }
  }
}
