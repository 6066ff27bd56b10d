import ./people { giver, maya, newcomer }
import ./supporter { Gift }

fn effect_of(action: Action, person: Supporter, audience: Audience = :everyone) -> Effect {
  Clause { id: 1, action, audience }.effect([10, 33.33, 80], person, Figures {
    listed: [25, 50, 100],
  })
}

test "a start replaces all three amounts" {
  expect effect_of(:start_from(:largest), maya()) == :amounts([300, 300, 300])
  expect effect_of(:start_at(20), newcomer()) == :amounts([20, 20, 20])
  expect effect_of(:start_from(:latest), newcomer()) == :no_gift_to_use
}

test "scaling is to the nearest cent" {
  expect effect_of(:scale(150), maya()) == :amounts([15, 50, 120])
  expect effect_of(:spread([50, 110, 200]), maya()) == :amounts([5, 36.66, 160])
}

test "half a cent goes up" {
  expect scaled(0.01, 50) == 0.01 and scaled(0.05, 50) == 0.03 and scaled(0.01, 49) == 0
}

test "each amount is rounded by itself" {
  expect effect_of(:round(:up), maya()) == :amounts([25, 50, 100])
  expect effect_of(:round(:down), maya()) == :amounts([0, 25, 50])
}

test "a clause does nothing if it's off, or is for others" {
  expect effect_of(:skip, maya(), audience: :pledging) == :skipped
  expect effect_of(:skip, maya(), audience: :no_gift) == :not_for_them
  off = Clause { id: 1, action: :skip, is_on: false }
  expect off.effect([1, 2, 3], maya(), Figures { listed: [] }) == :switched_off
}

// Her gift of 3 days ago was refunded in full, and the one before that was 40 days ago.
test "on any day, a giver is either recent or lapsed" {
  expect Audience.recent(40).includes(maya()) and not Audience.lapsed(40).includes(maya())
  expect Audience.lapsed(39).includes(maya()) and not Audience.recent(39).includes(maya())
  expect not Audience.lapsed(39).includes(newcomer())
}

test "the other audiences" {
  everyone = [newcomer(), giver([400]), giver([10, 20]), maya()]
  expect everyone.map(it => Audience.no_gift.includes(it)) == [true, false, false, false]
  expect everyone.map(it => Audience.one_gift.includes(it)) == [false, true, false, false]
  expect everyone.map(it => Audience.repeat.includes(it)) == [false, false, true, true]
  expect everyone.map(it => Audience.pledging.includes(it)) == [false, false, false, true]
  expect everyone.map(it => Audience.major(300).includes(it)) == [false, true, false, true]
  expect everyone.map(it => Audience.major(301).includes(it)) == [false, true, false, false]
}

test "a refund can take someone out of a group" {
  gifts: List<Gift> = [
    Gift { days_ago: 5, amount: 900, refunded: 900 },
    Gift { days_ago: 9, amount: 250, refunded: 0.01 },
  ]
  person = Supporter { ..newcomer(), gifts }
  expect Audience.one_gift.includes(person) and not Audience.repeat.includes(person)
  expect Audience.major(249).includes(person) and not Audience.major(250).includes(person)
  expect Audience.no_gift.includes(Supporter { ..newcomer(), gifts: gifts[..1] })
}

test "scaling again and again doesn't overflow" {
  var amount: Usd = 1_000_000
  for _ in 0..40 { amount = scaled(amount, 1000) }
  expect amount == 1_000_000_000
}

test "each group is named in the working" {
  groups: List<Audience> = [
    :recent(1), :lapsed(90), :no_gift, :one_gift, :repeat, :pledging, :major(1250),
  ]
  expect groups.map(audience_text) == [
    "givers in the last 1 day",
    "givers quiet over 90 days",
    "those yet to give",
    "one-time givers",
    "repeat givers",
    "those with a pledge",
    "those with a gift of $1,250 or more",
  ]
}
