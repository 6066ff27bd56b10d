// Gifts and limits are exact to the cent. A letter asks for whole dollars, which are plain Ints.
pub type Usd = Decimal(2)

// A sum that someone can enter, such as a gift or the contribution limit.
pub type Amount = Usd where 0.01 <= it <= 1_000_000, "Enter an amount from $0.01 to $1,000,000."

pub type Dollars = Int where 1 <= it <= 1_000_000, "Enter whole dollars, from 1 to 1,000,000."

// Drops the cents, so the answer is never more than the amount, even below zero.
pub fn whole_dollars(amount: Usd) -> Int {
  claim result * 100 <= amount.units < (result + 1) * 100

  amount.units.floor_div(100)
}

// This is to a tenth of a percent, which is enough for the length of a bar.
pub fn percent_of(part: Usd, whole: Usd) -> F64 { (F64(part) * 1000.0 / F64(whole)).round() / 10.0 }

// Writes an amount as a letter would, with cents only if it has some.
pub fn usd_text(amount: Usd) -> Text {
  sign = if amount < 0 { "−" } else { "" }
  cents = amount.units.abs()
  fraction = if cents % 100 == 0 { "" } else { ".{(cents % 100).zero_pad(2)}" }
  "{sign}${(cents / 100).with_commas()}{fraction}"
}

pub fn dollars_text(dollars: Int) -> Text { usd_text(Usd(dollars)) }

// Reads 1250, 1,250 or $1,250. A comma anywhere else may be meant as a decimal point, so it's
// refused.
pub fn read_dollars(text: Str) -> Dollars? {
  digits = text.trim().strip_prefix("$") else text.trim()
  dollars = try digits.replace(",", "").to_int()
  if digits.has(',') and digits != dollars.with_commas() { return none }
  Dollars.of(dollars)
}

// Reads 1250, 1,250.50 or $1,250.50. It takes no sign, and never rounds.
pub fn read_usd(text: Str) -> Usd? {
  (whole, fraction) = (text.strip_prefix("$") else text).cut('.')
  dollars = try whole.replace(",", "").parse_digits(10)
  if whole.has(',') and whole != dollars.with_commas() { return none }

  places = fraction else "00"
  if not (1 <= places.size <= 2) { return none }
  cents = try places.pad_end(2, '0').parse_digits(10)
  Usd.units(try (try dollars.checked_mul(100)).checked_add(cents))
}

expect read_dollars(" $1,250") == 1250 and read_dollars("12,50") is none
expect usd_text(1500) == "$1,500"
expect usd_text(20.07) == "$20.07"
expect usd_text(-0.50) == "−$0.50"
expect dollars_text(0) == "$0"
