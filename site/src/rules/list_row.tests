import ./day { on }

// Reads a row that has every column, in the usual order, with | between its cells.
fn read(line: Str) -> (Row, List<Problem>) {
  columns = Column.all.map(column => some(column))
  texts = line.split('|').list().map(text => Text(text))
  var problems = List<Problem>()
  row = Cells { number: 2, columns, texts }.row(edit problems)
  (row, problems)
}

fn wrong_columns(line: Str) -> Text {
  read(line).1.map(it => it.column?.heading else "").join(", ")
}

test "a row may hold a gift, a pledge, both or neither" {
  gift = DatedGift { date: on("2026-10-05"), amount: 1000, refunded: 250 }
  pledge = Pledge { monthly: 100, payments_left: 6 }
  plain = Row { code: "007", name: "Ben", address: "", gift: none, pledge: none }
  expect read("007|Ben||||||") == (plain, [])
  expect read("007|Ben|10/5/2026|$1,000.00|250|||") == (Row { ..plain, gift }, [])
  expect read("007|Ben||||100|6|") == (Row { ..plain, pledge }, [])
  expect read("007|Ben|2026-10-05|1000|250|100|6|4 Elm St")
    == (Row { ..plain, gift, pledge, address: "4 Elm St" }, [])
}

test "numbers have the ranges of a supporter's sheet" {
  expect wrong_columns("1|A|1/1/2000|0.01|0|0.01|1|") == ""
  expect wrong_columns("1|A|12/31/2099|1,000,000|1,000,000|1,000,000|60|") == ""
  expect wrong_columns("1|A|12/31/1999|0|-1|0|0|")
    == "Date, Amount, Refunded, Monthly, Payments left"
  expect wrong_columns("1|A|1/1/2100|1000000.01||1000000.01|61|")
    == "Date, Amount, Monthly, Payments left"
}

test wrong_columns {
  "|||||||4 Elm St"         => "ID, Name"
  "1|A|1/8/2027|||||"       => "Amount"
  "1|A||25||||"             => "Date"
  "1|A|||5|||"              => "Refunded"
  "1|A|||0|10|2|"           => "Refunded"
  "1|A||||10||"             => "Payments left"
  "1|A|||||6|"              => "Monthly"
  "1|A||||10|1.5|"          => "Payments left"
  "1|A|1/8/27|40|40.01|||"  => "Date, Refunded"
  "1|A|1/8/2027|forty|5|||" => "Amount"
}

test "a problem quotes its cell, or the start of a long one" {
  expect read("1|A|1/8/2027|40|40.01|||").1[0].text
    == "It has “40.01”. A refund can't be more than its gift of $40."
  expect read("|A||||||").1[0].text == "It's blank. Every row needs an ID."
  expect quoted("é".repeat(41)) == "“{"é".repeat(40)}…”"
}
