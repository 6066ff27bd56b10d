// What one row of a list of supporters says, or what's wrong with it.
import ./day { Day, read_day }
import ./money { Amount, Usd, read_usd, usd_text }
import ./supporter { Payments, Pledge }

pub table Column | heading: Str    | is_required: Bool {
  id             | "ID"            | true
  name           | "Name"          | true
  date           | "Date"          | true
  amount         | "Amount"        | true
  refunded       | "Refunded"      | false
  monthly        | "Monthly"       | false
  payments_left  | "Payments left" | false
  address        | "Address"       | false
}

// `row` is the number that a spreadsheet shows beside it.
pub data Problem { row: Int, column: Column? = none, text: Text }

// A row's cells, and the column that each is under, if that's one of ours.
pub data Cells { number: Int, columns: [Column?], texts: [Text] } where columns.size == texts.size

pub data DatedGift { date: Day, amount: Amount, refunded: Usd } where 0 <= refunded <= amount

pub data Row { code: Text, name: Text, address: Text, gift: DatedGift?, pledge: Pledge? }

// This is blank if the file has no such column.
fn Cells.under(self, column: Column) -> Str {
  claim if not @columns.has(column) { result == "" }
  claim if @columns.has(column) {
    any at, other in @columns { other == column and result == @texts[at] }
  }

  @texts[@columns.find(column) else return ""]
}

// Whether the row has just what its cells say. It has no gift, or no pledge, only if each of the
// cells for one is blank.
pub spec fn is_read_from(row: Row, cells: Cells) -> Bool {
  row.code == cells.under(:id)
    and row.name == cells.under(:name)
    and row.address == cells.under(:address)
    and row.code != ""
    and row.name != ""
    and is_gift_in(row.gift, cells)
    and is_pledge_in(row.pledge, cells)
}

spec fn is_gift_in(found: DatedGift?, cells: Cells) -> Bool {
  (date, amount, refunded) = (cells.under(:date), cells.under(:amount), cells.under(:refunded))
  gift = found else return date == "" and amount == "" and refunded == ""
  read_day(date) == gift.date
    and read_usd(amount) == gift.amount
    and if refunded == "" { gift.refunded == 0 } else { read_usd(refunded) == gift.refunded }
}

spec fn is_pledge_in(found: Pledge?, cells: Cells) -> Bool {
  (monthly, payments) = (cells.under(:monthly), cells.under(:payments_left))
  pledge = found else return monthly == "" and payments == ""
  read_usd(monthly) == pledge.monthly and payments.parse_digits(10) == pledge.payments_left
}

// Adds a problem for each cell that's wrong, and then the row that it returns isn't to be counted.
pub fn Cells.row(self, edit problems: List<Problem>) -> Row {
  claim problems.size >= old problems.size
  claim if problems.size == old problems.size { is_read_from(result, self) }

  (code, name) = (@under(:id), @under(:name))
  if code == "" { problems.push(@problem(:id, "Every row needs an ID.")) }
  if name == "" { problems.push(@problem(:name, "Every row needs a name.")) }
  Row {
    code,
    name,
    address: @under(:address),
    gift: @gift(edit problems),
    pledge: @pledge(edit problems),
  }
}

fn Cells.gift(self, edit problems: List<Problem>) -> DatedGift? {
  claim problems.size >= old problems.size
  claim if problems.size == old problems.size { is_gift_in(result, self) }

  if @under(:date) == "" and @under(:amount) == "" {
    if @under(:refunded) != "" {
      problems.push(
        @problem(:refunded, "A refund goes on the row of its gift, with a Date and an Amount.")
      )
    }

    return none
  }

  date = read_day(@under(:date))
  if date is none {
    problems.push(
      @problem(:date, "A gift needs a date from 2000 to 2099, such as 2027-01-08 or 1/8/2027.")
    )
  }

  amount = read_amount(@under(:amount))
  if amount is none {
    problems.push(@problem(:amount, "A gift needs {an_amount}."))
  }

  refund = if @under(:refunded) == "" { some(Usd(0)) } else { read_usd(@under(:refunded)) }
  refunded = refund else {
    problems.push(@problem(:refunded, "A refund is from $0 up to its gift, written like 1,250.50."))
    return none
  }

  given = try amount
  if refunded > given {
    problems.push(@problem(:refunded, "A refund can't be more than its gift of {usd_text(given)}."))
    return none
  }

  DatedGift { date: try date, amount: given, refunded }
}

fn Cells.pledge(self, edit problems: List<Problem>) -> Pledge? {
  claim problems.size >= old problems.size
  claim if problems.size == old problems.size { is_pledge_in(result, self) }

  if @under(:monthly) == "" and @under(:payments_left) == "" { return none }

  monthly = read_amount(@under(:monthly))
  if monthly is none {
    problems.push(@problem(:monthly, "A pledge needs {an_amount}."))
  }

  payments_left = read_payments(@under(:payments_left))
  if payments_left is none {
    problems.push(
      @problem(:payments_left, "A pledge needs a whole number of payments, from 1 to 60.")
    )
  }

  Pledge { monthly: try monthly, payments_left: try payments_left }
}

const an_amount = "an amount from $0.01 to $1,000,000, written like 1250 or $1,250.50"

fn read_amount(text: Str) -> Amount? { Amount.of(try read_usd(text)) }

fn read_payments(text: Str) -> Payments? { Payments.of(try text.parse_digits(10)) }

// Says what's in the cell, and then the rule that it breaks.
pub fn Cells.problem(self, column: Column, rule: Str) -> Problem {
  text = @under(column)
  found = if text == "" { "It's blank." } else { "It has {quoted(text)}." }
  Problem { row: @number, column, text: "{found} {rule}" }
}

// A cell may hold a whole page of notes, so a long one is cut short.
pub fn quoted(text: Str) -> Text {
  if text.size > 80 { "“{text.first_bytes(80)}…”" } else { "“{text}”" }
}
