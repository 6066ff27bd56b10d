// Gathers a list's rows into supporters, and adds them up to be checked against the books.
import unicode
import ./day { Day, age_at }
import ./list_row { Row }
import ./money { Usd }
import ./supporter { Gift, Supporter, cents_counted }

// The cents that one row counts toward the limit. No date comes into it.
spec fn row_cents(row: Row) -> Int {
  given = if row.gift is some(gift) { gift.amount.units - gift.refunded.units } else { 0 }
  pledged = if row.pledge is some(pledge) { pledge.monthly.units * pledge.payments_left } else { 0 }
  given + pledged
}

pub spec fn cents_in(rows: [Row], code: Str) -> Int {
  rows.filter(row => row.code == code).sum(row_cents)
}

fn gift_in(row: Row, mailing: Day) -> Gift? {
  claim (result is none) == (row.gift is none)
  claim if result is some(gift) and row.gift is some(dated) {
    gift.amount == dated.amount
      and gift.refunded == dated.refunded
      and gift.days_ago == mailing.day_number() - dated.date.day_number()
  }

  dated = try row.gift
  Gift { days_ago: age_at(mailing, dated.date), amount: dated.amount, refunded: dated.refunded }
}

// Whether the supporter has each gift, refund and pledge of these rows once, and no other.
spec fn has_just(person: Supporter, own: [Row], mailing: Day) -> Bool {
  is_permutation(person.gifts, own.filter_map(row => gift_in(row, mailing)))
    and person.pledges == own.filter_map(row => row.pledge)
    and cents_counted(person) == own.sum(row_cents)
}

// Whether there's one supporter for each ID in the rows, who has just what the rows with it say.
pub spec fn is_gathered(people: [Supporter], rows: [Row], mailing: Day) -> Bool {
  (every row in rows {
    any person in people { person.code == row.code }
  })
    and (every at, person in people {
      every other in people[..at] { other.code != person.code }
    })
    and every person in people {
      own = rows.filter(row => row.code == person.code)
      own.size > 0 and has_just(person, own, mailing)
    }
}

pub fn supporters(rows: [Row], mailing: Day) -> List<Supporter> {
  claim is_gathered(result, rows, mailing)

  var codes = List<Text>(), groups = Map<Text, List<Row>>()
  for at, row in rows {
    invariant every place, code in codes { not codes[..place].has(code) }
    invariant every code: Text { groups.has(code) == codes.has(code) }
    invariant every earlier in rows[..at] { groups.has(earlier.code) }
    invariant every code, own in groups {
      own.size > 0 and own == rows[..at].filter(other => other.code == code)
    }

    if not groups.has(row.code) { codes.push(row.code) }
    groups.get_or_insert(row.code, []).push(row)
  }

  List.filled_by(codes.size, id => supporter_from(id, groups[codes[id]], mailing))
}

fn supporter_from(id: Int, own: [Row], mailing: Day) -> Supporter {
  require own.size > 0
  claim result.code == own[0].code and has_just(result, own, mailing)

  proof rows_add_up(own, mailing)
  Supporter {
    id,
    code: own[0].code,
    name: own[0].name,
    address: own.first_where(row => row.address != "")?.address else "",
    // Of two gifts on one day, the latest is listed first, and that's the lower row.
    gifts: own.filter_map(row => gift_in(row, mailing)).reversed().sorted_by(gift => gift.days_ago),
    pledges: own.filter_map(row => row.pledge),
  }
}

proof fn rows_add_up(own: [Row], mailing: Day) {
  spec gifts = own.filter_map(row => gift_in(row, mailing))
  spec pledges = own.filter_map(row => row.pledge)
  claim own.sum(row_cents)
    == gifts.sum(gift => gift.amount.units)
      - gifts.sum(gift => gift.refunded.units)
      + pledges.sum(pledge => pledge.monthly.units * pledge.payments_left)

  if own.size > 0 { rows_add_up(own[..own.size - 1], mailing) }
}

// Someone's room is the same, whatever the order of the rows and whatever the mailing date.
pub proof fn order_and_date_leave_room(
  rows: [Row],
  reordered: [Row],
  mailing: Day,
  other_mailing: Day,
  people: [Supporter],
  others: [Supporter],
) {
  require is_permutation(rows, reordered)
  require is_gathered(people, rows, mailing) and is_gathered(others, reordered, other_mailing)
  claim every person in people {
    any other in others {
      other.code == person.code and cents_counted(other) == cents_counted(person)
    }
  }
}

pub data Books { supporters: Int, gifts: Int, given: Usd, refunded: Usd, pledged: Usd }

pub fn books(people: [Supporter]) -> Books {
  Books {
    supporters: people.size,
    gifts: people.sum(person => person.gifts.size),
    given: people.sum(person => person.given()),
    refunded: people.sum(person => person.refunded()),
    pledged: people.sum(person => person.pledged()),
  }
}

pub data SharedName { key name: Text, codes: List<Text> }

// Letter case is ignored, since one person who was entered twice may have been typed two ways.
pub fn shared_names(people: [Supporter]) -> List<SharedName> {
  var names = Map<Text, SharedName>()
  for person in people {
    edit entry = names.get_or_insert(unicode.name_key(person.name), SharedName {
      name: person.name,
      codes: [],
    })

    entry.codes.push(person.code)
  }

  names.values().filter(entry => entry.codes.size > 1)
}
