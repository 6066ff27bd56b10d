// Everything that the finance director decides.
import ./asks { Fallback }
import ./clause { Clause }
import ./figures { Figures }
import ./money { Amount, Dollars }

pub const usual_figures = Figures {
  listed: [5, 10, 15, 20, 25, 35, 50, 75, 100, 150, 200, 250, 350, 750],
}

pub data Plan {
  limit: Amount = 1500,
  clauses: List<Clause> = [],
  smallest: Dollars = 10,
  figures: Figures = usual_figures,
  fallback: Fallback = :friendly,
}
