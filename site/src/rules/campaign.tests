import ./day { age_at, day_before, on }
import ./files { loaded, misheaded_file }

// Under the first screen's rules, someone has given $40 on that day.
fn with_gift(given: Day, mailing: Day) -> Campaign {
  gift = Gift { days_ago: age_at(mailing, given), amount: 40 }
  Campaign {
    ..sample(),
    supporters: [Supporter { id: 0, name: "Cy Dole", code: "C3", gifts: [gift] }],
    mailing_date: mailing,
  }
}

test "clauses count back from the mailing, and a gift after it is recent" {
  var chosen = with_gift(on("2027-01-18"), on("2027-02-01"))
  for (date, is_asked) in [("2027-02-01", false), ("2027-02-02", true), ("2027-01-10", false)] {
    chosen.move_mailing(on(date))
    suggested = chosen.entries()[0].suggestion
    expect suggested.amounts.is_empty() != is_asked and suggested.room == 1460
  }
}

test "a gift keeps its date, however far the mailing moves" {
  ends = [on("2000-01-01"), on("2028-02-29"), on("2099-12-31")]
  for given in ends {
    var chosen = with_gift(given, ends[2])
    for date in ends {
      chosen.move_mailing(date)
      expect chosen == with_gift(given, date)
      expect day_before(date, chosen.supporters[0].gifts[0].days_ago) == given
    }
  }
}

test "made-up supporters can't be given a mailing date" {
  var chosen = sample()
  chosen.move_mailing(on("2027-02-01"))
  expect chosen == sample()
}

test "made-up supporters leave nothing of a list but the rules" {
  var chosen = loaded(misheaded_file)
  chosen.plan.limit = 900
  expect chosen.has_own_list() and chosen.ignored_columns.size == 2
  chosen.make_up_supporters(1)
  expect not chosen.has_own_list()
  expect chosen == Campaign { ..sample(), plan: Plan { ..sample().plan, limit: 900 } }
}
