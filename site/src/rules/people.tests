// Supporters that the tests share.
import ./money { Amount }
import ./supporter { DaysAgo, Gift, Pledge, Supporter }

// Her gifts are out of order, and her latest, largest and typical ones all differ.
pub fn maya() -> Supporter {
  Supporter {
    id: 1,
    name: "Maya Okafor",
    gifts: [
      Gift { days_ago: 200, amount: 500, refunded: 200 },
      Gift { days_ago: 40, amount: 60 },
      Gift { days_ago: 3, amount: 900, refunded: 900 },
      Gift { days_ago: 90, amount: 100.50 },
    ],
    pledges: [Pledge { monthly: 25, payments_left: 4 }, Pledge { monthly: 10, payments_left: 2 }],
  }
}

pub fn newcomer() -> Supporter { Supporter { id: 2, name: "Noor Haddad" } }

pub fn giver(amounts: [Amount], days_ago: DaysAgo = 100) -> Supporter {
  Supporter { id: 3, name: "Gil Reyes", gifts: amounts.map(amount => Gift { days_ago, amount }) }
}
