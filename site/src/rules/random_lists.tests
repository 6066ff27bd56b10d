// Makes up files of supporters, and what the plain model expects of them. It calls none of the code
// that reads a file, and has to stay that way.
import random { Rng }
import time { Date }
import ./campaign { Campaign }
import ./model { expected_lines }
import ./money { Amount, Usd, usd_text }
import ./plan { Plan }
import ./random_campaigns { one_of }
import ./supporter { Gift, Pledge, Supporter }

// One row of the books. Its gift's `days_ago` isn't used.
pub data Record { code: Text, address: Text, date: Date, gift: Gift?, pledge: Pledge? }

// These are few, so that IDs interleave, nearly match, and have two gifts on one day.
const codes: List<Text> = ["007", "7", "B2", "b2", "C3"]
const addresses: List<Text> = ["", "", "9 Oak Rd", "4 Elm St"]
const sums: List<Amount> = [0.01, 10, 24.99, 25, 100, 250, 1250.50]

const dates: List<Text> = [
  "2000-01-01", "2026-08-05", "2027-01-18", "2027-01-19", "2027-02-01", "2027-02-02", "2099-12-31",
]

pub fn random_date(edit rng: Rng) -> Date {
  Date.parse(one_of(edit rng, dates)) else panic("those are dates")
}

pub fn random_records(edit rng: Rng) -> List<Record> {
  List.filled_by(1 + rng.below(16), _ => {
    amount = one_of(edit rng, sums)
    refunds: List<Usd> = [0, 0, 0.01, amount]
    gift = Gift { days_ago: 0, amount, refunded: one_of(edit rng, refunds) }
    pledge = Pledge { monthly: one_of(edit rng, sums), payments_left: 1 + rng.below(3) }
    Record {
      code: one_of(edit rng, codes),
      address: one_of(edit rng, addresses),
      date: random_date(edit rng),
      gift: if rng.below(4) > 0 { some(gift) } else { none },
      pledge: if rng.below(4) == 0 { some(pledge) } else { none },
    }
  })
}

// Writes the records with the columns in any order, and each date and sum in any of its ways.
pub fn random_file(edit rng: Rng, records: [Record]) -> Text {
  var order = List.filled_by(9, at => at)
  rng.shuffle(edit order)
  headings = "id,Name,DATE,Amount,Refunded,Monthly,payments Left,Address,Notes".split(',').list()
  var lines: List<Text> = [order.map(at => headings[at]).join(",")]
  for record in records {
    var cells: List<Text> = [record.code, "Ana Ruiz", "", "", "", "", "", record.address, "99"]
    if record.gift is some(gift) {
      date = record.date
      cells[2] = if rng.below(2) == 0 { "{date}" } else { "{date.month}/{date.day}/{date.year}" }
      cells[3] = written(edit rng, gift.amount)
      if gift.refunded > 0 or rng.below(2) == 0 { cells[4] = written(edit rng, gift.refunded) }
    }

    if record.pledge is some(pledge) {
      cells[5] = written(edit rng, pledge.monthly)
      cells[6] = "{pledge.payments_left}"
    }

    lines.push(order.map(at => cells[at]).join(if rng.below(2) == 0 { "," } else { " , " }))
    if rng.below(8) == 0 { lines.push(",,") }
  }

  lines.join("\r\n")
}

fn written(edit rng: Rng, sum: Usd) -> Text {
  if rng.below(2) == 0 { "{sum}" } else { "\"{usd_text(sum)}\"" }
}

// The lines of the mail-merge file, without its headings.
pub fn expected_letters(rules: Plan, records: [Record], mailing: Date) -> List<Text> {
  var lines = List<Text>()
  for at, first in records {
    if records[..at].any(earlier => earlier.code == first.code) { continue }

    var person = Supporter { id: at, name: "Ana Ruiz" }, address = ""
    for record in records {
      if record.code != first.code { continue }
      if address == "" { address = record.address }
      if record.pledge is some(pledge) { person.pledges.push(pledge) }
      if record.gift is some(gift) {
        person.gifts.insert(0, Gift {
          ..gift,
          days_ago: mailing.day_number() - record.date.day_number(),
        })
      }
    }

    for line in expected_lines(Campaign { plan: rules, supporters: [person] }) {
      lines.push("{line},{first.code},{address}")
    }
  }

  lines
}
