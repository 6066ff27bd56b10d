// For the tests of other modules too.
pub fn on(text: Str) -> Day { read_day(text) else panic("{text} isn't a date") }

test "a date is read either way, with the month before the day" {
  for text in ["2027-01-08", "1/8/2027", "01/08/2027"] {
    expect read_day(text) == Date.of(2027, 1, 8)
  }
}

test "every day from 2000 to 2099 reads back, either way" {
  days = on("2000-01-01").through(on("2099-12-31"))
  expect days.size == 36_525
  expect days.all(day => read_day("{day}") == day)
  expect days.all(day => read_day("{day.month}/{day.day}/{day.year}") == day)
}

test "any other date is refused" {
  for text in [
    "", "1/8/27", "2/30/2026", "2/29/2027", "13/1/2027", "0/1/2027", "1999-12-31", "1/1/2100",
    "2027-1-8", "2027/01/08", "1-8-2027", "1/8/2027/1", "1//2027", "+1/8/2027", "1/008/2027",
    "1/8/02027", "1/ 8/2027", "2027-01-08 10:00", "Jan 8, 2027", "46395",
  ] {
    expect read_day(text) is none
  }
}
