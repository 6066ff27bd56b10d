// Makes up a campaign's supporters. The same seed always gives the same people.
import random { Rng }
import ./money { Amount, Usd }
import ./supporter { Gift, Pledge, Supporter }

pub const headcount = 240

// The made-up campaign has refunded whatever anyone gave beyond this.
const refund_above: Usd = 1500

const first_names: List<Text> = [
  "Ada", "Amir", "Bea", "Caleb", "Carmen", "Dev", "Dolores", "Eli", "Farah", "Gus", "Hana", "Imani",
  "Jonah", "June", "Kenji", "Lena", "Luis", "Maya", "Milo", "Noor", "Omar", "Priya", "Quinn",
  "Rosa", "Sam", "Tess", "Uma", "Victor", "Wren", "Zoë",
]

const last_names: List<Text> = [
  "Abbott", "Baptiste", "Castillo", "Dunne", "Eze", "Fontaine", "Gill", "Haddad", "Ito", "Jansen",
  "Kowalski", "Lindqvist", "Moreno", "Nguyen", "Okafor", "Park", "Reyes", "Shapiro", "Tran",
  "Whitlock",
]

const small_gifts: List<Amount> = [5, 10, 15, 20.27, 25, 25, 27, 30, 40, 50, 51.50]
const middling_gifts: List<Amount> = [50, 60, 75, 100, 100, 103, 125, 150, 200, 250]
const large_gifts: List<Amount> = [250, 250, 300, 400, 500, 500, 600, 750, 1000]

pub fn supporters(seed: Int) -> List<Supporter> {
  var rng = random.new(seed)
  all_names = first_names.flat_map(first => last_names.map(last => "{first} {last}"))
  names = rng.sample(all_names, headcount)
  List.filled_by(headcount, id => someone(edit rng, id, names[id]))
}

fn someone(edit rng: Rng, id: Int, name: Str) -> Supporter {
  var person = Supporter { id, name }
  match rng.below(100) {
    0..=9 => {}
    10..=44 => add_gifts(edit rng, edit person, small_gifts, 5)
    45..=69 => add_gifts(edit rng, edit person, middling_gifts, 5)
    70..=84 => add_gifts(edit rng, edit person, large_gifts, 3)
    else => add_pledge(edit rng, edit person)
  }

  refund_excess(edit person.gifts)
  person
}

fn add_gifts(edit rng: Rng, edit person: Supporter, sizes: [Amount], most: Int) {
  var days_ago = rng.below(240)
  for _ in 0..=rng.below(most) {
    amount = sizes[rng.below(sizes.size)]
    refunded = match rng.below(25) {
      0 => amount
      1 => amount.div(2, :down)
      else => Usd(0)
    }

    person.gifts.push(Gift { days_ago, amount, refunded })
    days_ago += 20 + rng.below(70)
  }
}

fn add_pledge(edit rng: Rng, edit person: Supporter) {
  sizes: List<Amount> = [10, 15, 25, 50, 75, 100, 125]
  monthly = sizes[rng.below(sizes.size)]
  last_paid = rng.below(30)
  for month in 0..=rng.below(7) {
    person.gifts.push(Gift { days_ago: last_paid + 30 * month, amount: monthly })
  }

  person.pledges.push(Pledge { monthly, payments_left: 3 + rng.below(8) })
}

// The gifts are newest first, and it's the newest that are sent back.
fn refund_excess(edit gifts: [Gift]) {
  var room = refund_above
  for edit gift in reverse gifts {
    gift.refunded = max(gift.refunded, gift.amount - room)
    room -= gift.kept()
  }
}
