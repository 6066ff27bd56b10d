// Puts the featured amount on a card that has already been fitted into a supporter's room.
import ./asks { is_rising }
import ./money { Dollars, Usd }

// Whether `amounts` is what the featured amount makes of the card. Only one list is.
pub spec fn is_featured(
  amounts: [Int],
  card: [Int],
  featured: Int,
  cents_left: Int,
  smallest: Int,
) -> Bool {
  may_ask = card.size > 0 and smallest <= featured and featured * 100 <= cents_left
  if not may_ask or card.has(featured) { return amounts == card }

  amounts.size == min(card.size + 1, 3)
    and is_rising(amounts)
    and amounts.has(featured)
    and (every amount in amounts { amount == featured or card.has(amount) })
    and every amount in card {
      amounts.has(amount) or (card.size == 3 and is_nearest(amount, card, featured))
    }
}

// Of two amounts that are equally near, this holds for the smaller.
spec fn is_nearest(amount: Int, card: [Int], featured: Int) -> Bool {
  every rival in card {
    gap = (amount - featured).abs()
    rival_gap = (rival - featured).abs()
    gap < rival_gap or (gap == rival_gap and amount <= rival)
  }
}

// The limit and the smallest amount outrank the featured amount, and it never makes a letter.
pub fn feature(take card: List<Int>, featured: Dollars, room: Usd, smallest: Dollars) -> List<Int> {
  proved require card.size <= 3 and is_rising(card) and every amount in card { amount >= smallest }
  claim is_featured(result, old card, featured, room.units, smallest)
  claim never panics

  if card.is_empty() or card.has(featured) { return card }
  if featured < smallest or Usd(featured) > room { return card }

  if card.size == 3 {
    nearest = card.min_by(amount => (amount - featured).abs()) else panic("it has three")
    card.retain(amount => amount != nearest)
  }

  card.push(featured)
  card.sorted()
}
