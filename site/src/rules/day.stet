// The dates of real gifts and of the mailing.
import time { Date }

pub type Day = Date where 2000 <= it.year <= 2099, "Enter a date from 2000 to 2099."

// How many days before the mailing a gift was made. It's negative for one that's dated after it.
pub type Age = Int where -36_524 <= it <= 36_524

pub fn age_at(mailing: Day, given: Day) -> Age {
  claim result == mailing.day_number() - given.day_number()

  time.days_between(given, mailing)
}

// The date of a gift of that age.
pub fn day_before(mailing: Day, age: Age) -> Date {
  mailing.plus_days(-age) else panic("that's within a century of the mailing")
}

// Reads 2027-01-08, or 1/8/2027 with the month first. A year of two digits is refused.
pub fn read_day(text: Str) -> Day? {
  if not text.has('/') { return Day.of(try Date.parse(text)) }

  [month, day, year] = text.split('/').list() else return none
  if month.size > 2 or day.size > 2 or year.size != 4 { return none }
  Day.of(
    try Date.of(try year.parse_digits(10), try month.parse_digits(10), try day.parse_digits(10))
  )
}
