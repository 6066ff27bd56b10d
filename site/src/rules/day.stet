// The dates of real gifts and of the mailing.
import time { Date }

pub type Day = Date where 2000 <= it.year <= 2099, "Enter a date from 2000 to 2099."

// Reads 2027-01-08, or 1/8/2027 with the month first. A year of two digits is refused.
pub fn read_day(text: Str) -> Day? {
  if not text.has('/') { return Day.of(try Date.parse(text)) }

  [month, day, year] = text.split('/').list() else return none
  if month.size > 2 or day.size > 2 or year.size != 4 { return none }
  Day.of(
    try Date.of(try year.parse_digits(10), try month.parse_digits(10), try day.parse_digits(10))
  )
}
