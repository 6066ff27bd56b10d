// Counts and totals over the whole mailing.
import ./campaign { Entry }
import ./money { dollars_text }
import ./suggestion { Outcome }

// A range of whole dollars, with both ends included. The last has no top.
pub data Band { key low: Int, high: Int? }

pub const bands: List<Band> = [
  Band { low: 1, high: 15 },
  Band { low: 16, high: 25 },
  Band { low: 26, high: 50 },
  Band { low: 51, high: 100 },
  Band { low: 101, high: 250 },
  Band { low: 251, high: 500 },
  Band { low: 501, high: 1000 },
  Band { low: 1001, high: none },
]

pub fn Band.holds(self, amount: Int) -> Bool { @low <= amount <= (@high else amount) }

pub proof fn each_amount_is_in_one_band(amount: Int) {
  claim if amount >= 1 { bands.count(band => band.holds(amount)) == 1 }
}

pub fn Band.label(self) -> Text {
  high = @high else return "Over {dollars_text(@low - 1)}"
  "{dollars_text(@low)}–{high.with_commas()}"
}

// Returns how many letters have their first amount in this band, their second and their third.
pub fn Band.counts(self, entries: [Entry]) -> List<Int> {
  List.filled_by(
    3,
    rung => entries.count(
      entry => entry.suggestion.amounts.get(rung) is some(amount) and @holds(amount)
    ),
  )
}

// `least` and `most` are what would come in if each letter brought its smallest or largest amount.
pub data Totals { letters: Int, least: Int, most: Int }

pub fn totals(entries: [Entry]) -> Totals {
  Totals {
    letters: entries.count(entry => not entry.suggestion.amounts.is_empty()),
    least: entries.sum(entry => entry.suggestion.amounts.first() else 0),
    most: entries.sum(entry => entry.suggestion.amounts.last() else 0),
  }
}

pub fn count_with(entries: [Entry], outcome: Outcome) -> Int {
  entries.count(entry => entry.suggestion.outcome() == outcome)
}
