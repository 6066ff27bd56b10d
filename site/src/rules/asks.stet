// The two steps after the clauses, which none of them can get around. The first makes three amounts
// distinct and rising, and the second fits them into a supporter's room.
import ./figures { Figures, is_friendly }
import ./money { Dollars, Usd, whole_dollars }

// No clause takes an amount below zero, or past where scaling stops.
pub type DraftAmount = Usd where 0 <= it <= 1_000_000_000

// The three amounts as the clauses have them. They may be equal, or out of order.
pub type Draft = [DraftAmount; 3]

// What fills a card when an amount doesn't fit. `all_room` goes on to friendly figures too.
pub type Fallback = friendly | all_room | nothing

pub spec fn is_rising(amounts: [Int]) -> Bool {
  every later in 1..amounts.size { amounts[later - 1] < amounts[later] }
}

// Whether `placed` is where an amount belongs. It stays if it's above the one before it, and
// otherwise goes to the first friendly figure that is, or to double that one if that comes first.
spec fn is_placed(placed: Int, amount: Int, before: Int, figures: Figures) -> Bool {
  if amount > before { return placed == amount }
  before < placed <= 2 * before
    and (is_friendly(figures, placed) or placed == 2 * before)
    and every passed in before + 1..placed { not is_friendly(figures, passed) }
}

// Whether `wanted` is the draft, to the nearest dollar and in order, with no amount moved further
// than it has to be. Only one list is.
pub spec fn is_separated(wanted: [Int], draft: Draft, smallest: Int, figures: Figures) -> Bool {
  first = (draft[0].units + 50) / 100
  second = (draft[1].units + 50) / 100
  third = (draft[2].units + 50) / 100
  low = min(first, min(second, third))
  high = max(first, max(second, third))
  middle = first + second + third - low - high
  wanted.size == 3
    and wanted[0] == max(low, smallest)
    and is_placed(wanted[1], middle, wanted[0], figures)
    and is_placed(wanted[2], high, wanted[1], figures)
}

fn nearest_dollar(amount: Usd) -> Int { whole_dollars(amount + 0.50) }

// The next friendly figure may be hundreds of dollars away, so a tie at most doubles.
fn break_tie(before: Int, figures: Figures) -> Int { min(figures.above(before), 2 * before) }

// Puts the amounts in order, in whole dollars. One that isn't above the one before it moves up, so
// a tie never costs a letter one of its amounts.
pub fn separate(draft: Draft, smallest: Dollars, figures: Figures) -> List<Int> {
  claim result.size == 3 and is_rising(result) and result[0] >= smallest
  claim is_separated(result, draft, smallest, figures)
  claim never panics

  sorted = draft.map(nearest_dollar).sorted()
  low = max(sorted[0], smallest)
  middle = if sorted[1] > low { sorted[1] } else { break_tie(low, figures) }
  high = if sorted[2] > middle { sorted[2] } else { break_tie(middle, figures) }
  [low, middle, high]
}

// Whether the fallback could add this sum to a card, in this much room.
spec fn can_offer(
  dollars: Int,
  cents_left: Int,
  smallest: Int,
  figures: Figures,
  fallback: Fallback,
) -> Bool {
  is_figure = dollars == smallest or is_friendly(figures, dollars)
  smallest <= dollars and dollars * 100 <= cents_left and match fallback {
    :friendly => is_figure
    :all_room => is_figure or (dollars + 1) * 100 > cents_left
    :nothing => false
  }
}

// Whether `amounts` is the card for `wanted` in this much room. Those that fit stay, and the rest
// are sums that can be offered. Such a sum is passed over only if the card is full, and all that
// was added is larger. Only one list is.
pub spec fn is_fitted(
  amounts: [Int],
  wanted: [Int],
  cents_left: Int,
  smallest: Int,
  figures: Figures,
  fallback: Fallback,
) -> Bool {
  amounts.size <= 3
    and is_rising(amounts)
    and (every amount in wanted { amounts.has(amount) == (amount * 100 <= cents_left) })
    and (every amount in amounts {
      wanted.has(amount) or can_offer(amount, cents_left, smallest, figures, fallback)
    })
    and every dollars: Int {
      if can_offer(dollars, cents_left, smallest, figures, fallback) and not amounts.has(dollars) {
        amounts.size == 3 and every amount in amounts { wanted.has(amount) or amount > dollars }
      }
    }
}

pub fn fit(
  wanted: [Int],
  room: Usd,
  smallest: Dollars,
  figures: Figures,
  fallback: Fallback,
) -> List<Int> {
  proved require wanted.size == 3 and is_rising(wanted) and wanted[0] >= smallest
  claim every amount in result { smallest <= amount and amount * 100 <= room.units }
  claim result.size <= 3 and is_rising(result)
  claim is_fitted(result, wanted, room.units, smallest, figures, fallback)
  claim never panics

  most = whole_dollars(room)
  var amounts = wanted.filter(amount => amount <= most)
  if fallback == :nothing { return amounts }

  // Each sum that can be offered is tried in turn, from the largest down.
  var ceiling = most
  while amounts.size < 3 and ceiling >= smallest {
    // No sum is on the card twice, and just the offers above the ceiling have been added.
    invariant every at, amount in amounts { not amounts[..at].has(amount) }
    invariant every amount in amounts {
      wanted.has(amount)
        or (amount > ceiling and can_offer(amount, room.units, smallest, figures, fallback))
    }

    invariant every dollars in ceiling + 1..=most {
      if can_offer(dollars, room.units, smallest, figures, fallback) { amounts.has(dollars) }
    }

    is_all_room = fallback == :all_room and ceiling == most
    offer = if is_all_room { most } else { max(figures.at_most(ceiling), smallest) }
    if not amounts.has(offer) { amounts.push(offer) }
    ceiling = offer - 1
  }

  amounts.sorted()
}

// There's only one way to fit the same amounts into the same room.
pub proof fn fits_agree(
  first: [Int],
  second: [Int],
  wanted: [Int],
  cents_left: Int,
  smallest: Int,
  figures: Figures,
  fallback: Fallback,
) {
  require is_fitted(first, wanted, cents_left, smallest, figures, fallback)
  require is_fitted(second, wanted, cents_left, smallest, figures, fallback)
  claim first == second

  prove every amount in first { second.has(amount) }
}
