import ./people { giver, maya, newcomer }

test "gifts and pledges take room, and refunds give it back" {
  expect (maya().given(), maya().refunded(), maya().pledged()) == (1560.50, 1100, 120)
  expect maya().room(1000) == 419.50
  expect maya().room(500) == -80.50
  expect newcomer().room(1000) == 1000
}

test "a gift counts for what's left after its refund" {
  expect maya().gift_size(:latest) == 60
  expect maya().gift_size(:largest) == 300
  expect maya().gift_size(:typical) == 100.50
}

test "of two middle gifts, the smaller is typical" {
  expect giver([80, 10, 500, 20]).gift_size(:typical) == 20
}

test "of two gifts on one day, the first listed is the latest" {
  expect giver([30, 10, 50]).gift_size(:latest) == 30
}

test "someone with no gift, or only a refunded one, has none to start from" (basis: Basis) {
  refunded = Supporter { ..newcomer(), gifts: [Gift { days_ago: 1, amount: 5, refunded: 5 }] }
  expect newcomer().gift_size(basis) is none
  expect refunded.gift_size(basis) is none
}

test "equal gifts each count toward the typical one" {
  expect giver([500, 10, 90, 10, 10]).gift_size(:typical) == 10
  expect giver([90, 10, 90, 20, 90]).gift_size(:typical) == 90
}

test "a gift that's added on the day of the latest takes its place, and an older one doesn't" {
  var person = maya()
  person.add_gift(Gift { days_ago: 41, amount: 7 })
  expect person.gift_size(:latest) == 60
  person.add_gift(Gift { days_ago: 40, amount: 8 })
  expect person.gift_size(:latest) == 8 and person.room(1000) == 404.50
}
