// All that the page saves.
import json { Json }
import time
import ./day { Day }
import ./list_file { Contents, IgnoredColumn }
import ./made_up
import ./plan { Plan }
import ./presets { Preset }
import ./roster { cents_in, is_gathered }
import ./suggestion { Suggestion, suggest }
import ./supporter { Gift, Supporter, cents_counted }

// There's a mailing date just when the supporters are from a loaded list. Their gifts are dated in
// days before it, so only `move_mailing` may change it and keep them.
pub data Campaign {
  plan: Plan,
  supporters: List<Supporter>,
  mailing_date: Day? = none,
  ignored_columns: List<IgnoredColumn> = [],
}

pub Campaign is Json

// A supporter, with what the plan suggests for them.
pub data Entry { supporter: Supporter, suggestion: Suggestion }

pub fn sample() -> Campaign {
  Campaign { plan: Plan { clauses: Preset.steady.clauses() }, supporters: made_up.supporters(1) }
}

// Whether the supporters were loaded from the campaign's own file, and aren't made up.
pub fn Campaign.has_own_list(self) -> Bool { @mailing_date is not none }

pub fn Campaign.entries(self) -> List<Entry> {
  claim result.size == @supporters.size
  claim every at, entry in result {
    entry.supporter == @supporters[at] and entry.suggestion == suggest(@plan, @supporters[at])
  }

  @supporters.map(person => Entry { supporter: person, suggestion: suggest(@plan, person) })
}

// Replaces the supporters with those of a file that `list_file.read` has accepted.
pub fn Campaign.load(edit self, file: Contents, today: Day) {
  spec mailing = (old @mailing_date) else today
  claim @plan == old @plan and @mailing_date == mailing
  claim is_gathered(@supporters, file.rows, mailing) and @ignored_columns == file.ignored

  // No suggested amount takes an ID past the limit, on top of all that the file has for it.
  claim every person in @supporters {
    every amount in suggest(@plan, person).amounts {
      cents_in(file.rows, person.code) + amount * 100 <= @plan.limit.units
    }
  }

  date = @mailing_date else today
  @supporters = roster.supporters(file.rows, date)
  @ignored_columns = file.ignored
  @mailing_date = date
}

// The opposite of `load`. Only the rules are kept, so all that belongs to a list goes with it.
pub fn Campaign.make_up_supporters(edit self, seed: Int) {
  claim @plan == old @plan and @mailing_date is none and @ignored_columns.is_empty()

  self = Campaign { plan: @plan, supporters: made_up.supporters(seed) }
}

// Whether the supporter is just as they were, but that each gift is this many days older.
spec fn is_aged(before: Supporter, days: Int, after: Supporter) -> Bool {
  after == Supporter { ..before, gifts: after.gifts }
    and after.gifts.size == before.gifts.size
    and every at, gift in before.gifts {
      after.gifts[at].days_ago == gift.days_ago + days
        and after.gifts[at].amount == gift.amount
        and after.gifts[at].refunded == gift.refunded
    }
}

fn aged(person: Supporter, days: Int) -> Supporter {
  claim is_aged(person, days, result)
  claim cents_counted(result) == cents_counted(person)

  Supporter {
    ..person,
    gifts: person.gifts.map(gift => Gift { ..gift, days_ago: gift.days_ago + days }),
  }
}

// Does nothing if the list has gone, as it may have in another tab.
pub fn Campaign.move_mailing(edit self, date: Day) {
  claim @plan == old @plan and @supporters.size == (old @supporters).size
  claim @ignored_columns == old @ignored_columns
  claim if old @mailing_date is none { self == old self }

  // Each gift keeps its date.
  claim if old @mailing_date is some(earlier) {
    @mailing_date == date and every at, person in old @supporters {
      is_aged(person, date.day_number() - earlier.day_number(), @supporters[at])
    }
  }

  // Nobody's room changes, even if the mailing is moved to before their gifts.
  claim every at, person in old @supporters {
    cents_counted(@supporters[at]) == cents_counted(person)
  }

  days = time.days_between(@mailing_date else return, date)
  @supporters = @supporters.map(person => aged(person, days))
  @mailing_date = date
}
