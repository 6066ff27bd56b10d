// What the campaign knows of one supporter, and how much more they may give.
import ./day { Age }
import ./money { Amount, Usd }

pub type DaysAgo = Int where 0 <= it <= 9999, "Enter from 0 to 9,999 days."
pub type Payments = Int where 1 <= it <= 60, "Enter from 1 to 60 payments."

// A refund belongs to its gift, so it can never free more room than that gift took.
pub data Gift { days_ago: Age, amount: Amount, refunded: Usd = 0 } where 0 <= refunded <= amount

// The payments that are still to come. Those that have been made are gifts.
pub data Pledge { monthly: Amount, payments_left: Payments }

pub data Supporter {
  key id: Int,
  name: Text,
  gifts: List<Gift> = [],
  pledges: List<Pledge> = [],
  // Their ID in the campaign's own records. This and the address are blank if they're made up.
  code: Text = "",
  address: Text = "",
}

// Which of a supporter's gifts a clause starts from.
pub type Basis = latest | largest | typical

pub fn Gift.kept(self) -> Usd { @amount - @refunded }

pub fn Pledge.scheduled(self) -> Usd { @monthly * @payments_left }

pub fn Supporter.given(self) -> Usd { @gifts.sum(gift => gift.amount) }

pub fn Supporter.refunded(self) -> Usd { @gifts.sum(gift => gift.refunded) }

pub fn Supporter.kept(self) -> Usd { @given() - @refunded() }

pub fn Supporter.pledged(self) -> Usd { @pledges.sum(pledge => pledge.scheduled()) }

pub fn Supporter.counted(self) -> Usd { @kept() + @pledged() }

// The cents that count toward the limit. The claims use this, which shares no helper with the code.
pub spec fn cents_counted(supporter: Supporter) -> Int {
  supporter.gifts.sum(gift => gift.amount.units)
    - supporter.gifts.sum(gift => gift.refunded.units)
    + supporter.pledges.sum(pledge => pledge.monthly.units * pledge.payments_left)
}

// This is negative for someone whose gifts and pledges are already past the limit.
pub fn Supporter.room(self, limit: Amount) -> Usd {
  claim result.units == limit.units - cents_counted(self)

  limit - @counted()
}

// A gift that was refunded in full says nothing of what someone gives, so clauses pass over it.
pub fn Supporter.kept_gifts(self) -> List<Gift> {
  @gifts.filter(gift => gift.refunded < gift.amount)
}

// The claims use this in place of `Gift.kept`, so that a slip there can't change them too.
pub spec fn cents_kept(gift: Gift) -> Int { gift.amount.units - gift.refunded.units }

// Whether the gift at this place counts, and any that's newer, or listed before it on the same day,
// was refunded in full.
spec fn is_latest(gifts: [Gift], place: Int) -> Bool {
  require 0 <= place < gifts.size

  day = gifts[place].days_ago
  cents_kept(gifts[place]) > 0 and every at, other in gifts {
    if other.days_ago < day or (other.days_ago == day and at < place) { cents_kept(other) == 0 }
  }
}

// Of two gifts on one day, the latest is the one that's listed first.
pub fn Supporter.latest_gift(self) -> Gift? {
  claim (result is none) == @kept_gifts().is_empty()
  claim if result is some(latest) {
    any at, gift in @gifts { gift == latest and is_latest(@gifts, at) }
  }

  @kept_gifts().min_by(gift => gift.days_ago)
}

// Returns what the campaign kept of that gift. The typical one is the median, and of two middle
// gifts it's the smaller, so that it's always a sum that the supporter really gave.
pub fn Supporter.gift_size(self, basis: Basis) -> Usd? {
  claim (result is none) == every gift in @gifts { gift.refunded == gift.amount }
  claim if result is some(size) {
    size > 0 and any gift in @gifts { size == gift.amount - gift.refunded }
  }

  claim if basis == :latest and result is some(size) {
    any at, gift in @gifts { is_latest(@gifts, at) and size.units == cents_kept(gift) }
  }

  claim if basis == :largest and result is some(size) {
    every gift in @gifts { cents_kept(gift) <= size.units }
  }

  claim if basis == :typical and result is some(size) { is_typical(@gifts, size) }

  match basis {
    :latest => @latest_gift()?.kept()
    :largest => @kept_sizes().last()
    :typical => @typical_size()
  }
}

fn Supporter.kept_sizes(self) -> List<Usd> { @kept_gifts().map(gift => gift.kept()).sorted() }

// Of the gifts that count, fewer than half are smaller than this, and at most half are larger.
spec fn is_typical(gifts: [Gift], size: Usd) -> Bool {
  counted = gifts.count(gift => cents_kept(gift) > 0)
  smaller = gifts.count(gift => 0 < cents_kept(gift) < size.units)
  larger = gifts.count(gift => cents_kept(gift) > size.units)
  2 * smaller < counted and 2 * larger <= counted
}

fn Supporter.typical_size(self) -> Usd? {
  claim if result is some(size) { is_typical(@gifts, size) }

  sizes = @kept_sizes()
  place = (sizes.size - 1) / 2
  middle = try sizes.get(place)

  prove sizes.size == @gifts.count(gift => cents_kept(gift) > 0)
  prove sizes.count(size => size < middle)
    == @gifts.count(gift => 0 < cents_kept(gift) < middle.units)
  prove sizes.count(size => size > middle) == @gifts.count(gift => cents_kept(gift) > middle.units)
  proof place_is_rank(sizes, place)
  middle
}

// In a sorted list, whatever is smaller than an item comes before it, and whatever is larger after.
proof fn place_is_rank(sizes: [Usd], place: Int) {
  require 0 <= place < sizes.size
  require every size in sizes[..place] { size <= sizes[place] }
  require every size in sizes[place..] { size >= sizes[place] }
  claim sizes.count(size => size < sizes[place]) <= place
  claim sizes.count(size => size > sizes[place]) < sizes.size - place
}

// The gift goes before any others of its day, and so is the latest of them.
pub fn Supporter.add_gift(edit self, gift: Gift) {
  // Even a gift that's just like another takes its own room.
  claim cents_counted(self) == cents_counted(old self) + cents_kept(gift)
  claim @gifts.has(gift) and every earlier in old @gifts { @gifts.has(earlier) }

  @gifts.insert(@gifts.find_where(other => other.days_ago >= gift.days_ago) else @gifts.size, gift)
}

// Returns none unless the refund is from nothing up to the whole gift.
pub fn Gift.with_refund(self, refunded: Usd) -> Gift? {
  claim (result is none) == (refunded < 0 or refunded > @amount)
  claim if result is some(gift) {
    gift.days_ago == @days_ago and gift.amount == @amount and gift.refunded == refunded
  }

  if 0 <= refunded <= @amount { Gift { ..self, refunded } } else { none }
}
