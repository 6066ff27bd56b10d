// What the campaign knows of one supporter, and how much more they may give.
import ./money { Amount, Usd }

pub type DaysAgo = Int where 0 <= it <= 9999, "Enter from 0 to 9,999 days."
pub type Payments = Int where 1 <= it <= 60, "Enter from 1 to 60 payments."

// A refund belongs to its gift, so it can never free more room than that gift took.
pub data Gift { days_ago: DaysAgo, amount: Amount, refunded: Usd = 0 } where 0 <= refunded <= amount

// The payments that are still to come. Those that have been made are gifts.
pub data Pledge { monthly: Amount, payments_left: Payments }

pub data Supporter { key id: Int, name: Text, gifts: List<Gift> = [], pledges: List<Pledge> = [] }

// Which of a supporter's gifts a clause starts from.
pub type Basis = latest | largest | typical

pub fn Gift.kept(self) -> Usd { @amount - @refunded }

pub fn Pledge.scheduled(self) -> Usd { @monthly * @payments_left }

pub fn Supporter.given(self) -> Usd { @gifts.sum(gift => gift.amount) }

pub fn Supporter.refunded(self) -> Usd { @gifts.sum(gift => gift.refunded) }

pub fn Supporter.kept(self) -> Usd { @given() - @refunded() }

pub fn Supporter.pledged(self) -> Usd { @pledges.sum(pledge => pledge.scheduled()) }

pub fn Supporter.counted(self) -> Usd { @kept() + @pledged() }

// The cents that count toward the limit. The claims use this, which shares no helper with the code.
pub spec fn cents_counted(supporter: Supporter) -> Int {
  supporter.gifts.sum(gift => gift.amount.units)
    - supporter.gifts.sum(gift => gift.refunded.units)
    + supporter.pledges.sum(pledge => pledge.monthly.units * pledge.payments_left)
}

// This is negative for someone whose gifts and pledges are already past the limit.
pub fn Supporter.room(self, limit: Amount) -> Usd {
  claim result.units == limit.units - cents_counted(self)

  limit - @counted()
}

// A gift that was refunded in full says nothing of what someone gives, so clauses pass over it.
pub fn Supporter.kept_gifts(self) -> List<Gift> {
  @gifts.filter(gift => gift.refunded < gift.amount)
}

// Of two gifts on one day, the latest is the one that's listed first.
pub fn Supporter.latest_gift(self) -> Gift? {
  claim (result is none) == @kept_gifts().is_empty()
  claim if result is some(latest) {
    @kept_gifts().has(latest) and every gift in @kept_gifts() { latest.days_ago <= gift.days_ago }
  }

  @kept_gifts().min_by(gift => gift.days_ago)
}

// Returns what the campaign kept of that gift. The typical one is the median, and of two middle
// gifts it's the smaller, so that it's always a sum that the supporter really gave.
pub fn Supporter.gift_size(self, basis: Basis) -> Usd? {
  claim (result is none) == every gift in @gifts { gift.refunded == gift.amount }
  claim if result is some(size) {
    size > 0 and any gift in @gifts { size == gift.amount - gift.refunded }
  }

  sizes = @kept_gifts().map(gift => gift.kept()).sorted()
  match basis {
    :latest => @latest_gift()?.kept()
    :largest => sizes.last()
    :typical => sizes.get((sizes.size - 1) / 2)
  }
}

// The gift goes before any others of its day, and so is the latest of them.
pub fn Supporter.add_gift(edit self, gift: Gift) {
  @gifts.insert(@gifts.find_where(other => other.days_ago >= gift.days_ago) else @gifts.size, gift)
}

// Returns none unless the refund is from nothing up to the whole gift.
pub fn Gift.with_refund(self, refunded: Usd) -> Gift? {
  if 0 <= refunded <= @amount { Gift { ..self, refunded } } else { none }
}
