// A slow, plain version of the rules in README.md, in cents. It calls none of the code that it
// checks, and has to stay that way.
import ./campaign { Campaign }
import ./clause { Audience }
import ./figures { Rounding }
import ./money { Usd }
import ./plan { Plan }
import ./supporter { Basis, Supporter }

data Kept { days_ago: Int, cents: Int }

// Returns the lines of the mail-merge file, without its headings.
pub fn expected_lines(chosen: Campaign) -> List<Text> {
  limit = chosen.plan.limit
  var lines = List<Text>()
  for person in chosen.supporters {
    var room = limit.units
    for gift in person.gifts { room += gift.refunded.units - gift.amount.units }
    for pledge in person.pledges { room -= pledge.monthly.units * pledge.payments_left }

    draft = run_clauses(chosen.plan, person) else continue
    card = final_amounts(chosen.plan, draft, room)
    if card.is_empty() { continue }

    var cells = with_featured(chosen.plan, card, room).map(cents => "{cents / 100}")
    while cells.size < 3 { cells.push("") }
    lines.push("{person.name},{cells.join(",")},{Usd.units(room)},{limit}")
  }

  lines
}

// Returns none if the supporter is skipped.
fn run_clauses(rules: Plan, person: Supporter) -> List<Int>? {
  gifts = person.gifts
    .map(gift => Kept { days_ago: gift.days_ago, cents: gift.amount.units - gift.refunded.units })
    .filter(gift => gift.cents > 0)
    .sorted_by(gift => gift.days_ago)

  var draft = List.filled(3, Int(rules.smallest) * 100)
  for step in rules.clauses {
    if not step.is_on or not belongs(step.audience, gifts, person.pledges.size) { continue }

    match step.action {
      :skip => return none
      :start_from(basis) => if gifts.size > 0 { draft = List.filled(3, start(basis, gifts)) }
      :start_at(dollars) => draft = List.filled(3, Int(dollars) * 100)
      :scale(percent) => draft = draft.map(cents => share(cents, percent))
      :spread(percents) => for at in 0..3 { draft[at] = share(draft[at], percents[at]) }
      :round(rounding) => draft = draft.map(cents => rounded(rules, cents, rounding))
    }
  }

  draft
}

// Here and in `start`, the gifts are newest first.
fn belongs(audience: Audience, gifts: [Kept], pledges: Int) -> Bool {
  match audience {
    :everyone => true
    :recent(days) => gifts.size > 0 and gifts[0].days_ago <= days
    :lapsed(days) => gifts.size > 0 and gifts[0].days_ago > days
    :no_gift => gifts.size == 0
    :one_gift => gifts.size == 1
    :repeat => gifts.size >= 2
    :pledging => pledges > 0
    :major(least) => gifts.size > 0 and start(:largest, gifts) >= least * 100
  }
}

fn start(basis: Basis, gifts: [Kept]) -> Int {
  falling = gifts.sorted_by(gift => -gift.cents)
  match basis {
    :latest => gifts[0].cents
    :largest => falling[0].cents
    :typical => falling[gifts.size / 2].cents
  }
}

fn share(cents: Int, percent: Int) -> Int { min((cents * percent + 50) / 100, 100_000_000_000) }

fn rounded(rules: Plan, cents: Int, rounding: Rounding) -> Int {
  multiple = cents - cents % 50_000
  choices = rules.figures.listed.map(dollars => Int(dollars) * 100) + [multiple, multiple + 50_000]
  best = match rounding {
    :down => choices.filter(choice => choice <= cents).max()
    :up => choices.filter(choice => choice >= cents).min()
    :nearest => choices.min_by(choice => ((choice - cents).abs(), -choice))
  }

  best else panic("there's a multiple of $500 on each side")
}

fn final_amounts(rules: Plan, draft: [Int], room: Int) -> List<Int> {
  var wanted = draft.map(cents => (cents + 50) / 100 * 100).sorted()
  wanted[0] = max(wanted[0], rules.smallest * 100)
  for at in 1..3 {
    before = wanted[at - 1]
    if wanted[at] <= before {
      wanted[at] = min(rounded(rules, before + 1, :up), before * 2)
    }
  }

  var card = wanted.filter(cents => cents <= room)
  if card.size == 3 or room < 0 or rules.fallback == :nothing { return card }

  var offers: List<Int> = if rules.fallback == :all_room { [room - room % 100] } else { [] }
  multiples = List.filled_by(room / 50_000, at => (at + 1) * 50_000)
  figures = (rules.figures.listed + [rules.smallest]).map(dollars => Int(dollars) * 100) + multiples
  offers += figures.sorted().reversed()
  for cents in offers {
    if card.size < 3 and rules.smallest * 100 <= cents <= room and not card.has(cents) {
      card.push(cents)
    }
  }

  card.sorted()
}

fn with_featured(rules: Plan, card: List<Int>, room: Int) -> List<Int> {
  cents = Int(rules.featured else return card) * 100
  if card.has(cents) or cents > room or cents < rules.smallest * 100 { return card }
  if card.size < 3 { return (card + [cents]).sorted() }

  if cents * 2 <= card[0] + card[1] { return [cents, card[1], card[2]] }
  if cents * 2 <= card[1] + card[2] { return [card[0], cents, card[2]] }
  [card[0], card[1], cents]
}
