// Two tabs on one campaign, and a tab that has missed the other's save.
import clock { FakeClock }
import json
import test_tabs { BrowserTab, css, open_tab }
import ./office {
  chips, enter, february_first, load, mail_merge_lines, open_behind, open_campaign, open_list,
  open_office, show_record, small_campaign,
}
import ./rules/campaign { Campaign }
import ./rules/day { on }
import ./rules/files { loaded, other_file, small_download, small_file }
import ./rules/supporter { Gift }

with Clock = FakeClock { ms: february_first }, test_tabs

test "two tabs keep each other's changes, and Undo can't erase the other's" {
  first = open_office()
  second = open_tab("/")
  enter(first, "Contribution limit", "900.50")
  second.click("Remove clause 1")
  for tab in [first, second] {
    expect tab.count(css(".clause")) == 3 and tab.value("Contribution limit") == "900.50"
  }

  expect first.is_disabled("Undo")
}

// What another tab made of the small campaign. Clause 2 and Olga have gone, and others have their
// ids, as after a preset or New supporters.
fn changed_elsewhere() -> Campaign {
  var newer = small_campaign()
  newer.plan.limit = 900
  newer.plan.figures.listed = [7, 50]
  newer.plan.clauses[1].action = :start_at(40)
  newer.plan.clauses[2].action = :spread([50, 100, 300])
  newer.supporters[0].add_gift(Gift { days_ago: 60, amount: 5 })
  newer.supporters[2].name = "Uma Tran"
  newer
}

// Closes the tab, and expects that it saved what the other tab did, with just this change.
fn expect_added(tab: BrowserTab, make_change: fn(edit Campaign)) {
  var both = changed_elsewhere()
  make_change(edit both)
  expect tab.stored(:local, "campaign") == json.encode(both)
  tab.close()
}

fn expect_refused(tab: BrowserTab) {
  expect tab.stored(:local, "campaign") == json.encode(changed_elsewhere())
  expect tab.is_visible("Another tab had changed that. Check it, and try again.")
  tab.close()
}

test "a tab that missed a save adds its own change, and erases nothing" {
  set_time_limit(180s)
  var tab = open_behind(changed_elsewhere())
  enter(tab, "Smallest amount to ask for, in dollars", "12")
  expect_added(tab, it => it.plan.smallest = 12)

  tab = open_behind(changed_elsewhere())
  enter(tab, "Featured amount, in dollars", "250")
  expect_added(tab, it => it.plan.featured = 250)

  tab = open_behind(changed_elsewhere())
  enter(tab, "Days in clause 1", "6")
  expect_added(tab, it => it.plan.clauses[0].audience = :recent(6))

  tab = open_behind(changed_elsewhere())
  show_record(tab, "Ravi Gill")
  enter(tab, "Refund of gift 1", "680")
  expect_added(tab, it => it.supporters[5].gifts[0].refunded = 680)

  tab = open_behind(changed_elsewhere())
  tab.click("Remove: $50")
  expect_added(tab, it => it.plan.figures.listed = [7])

  tab = open_behind(changed_elsewhere())
  enter(tab, "Add a friendly figure", "7")
  expect_added(tab, _ => {})
}

test "a tab that missed a save won't change a clause or a supporter that it hasn't shown" {
  set_time_limit(240s)
  for (field, typed) in [
    ("First percent in clause 3", "60"),
    ("Gift in clause 2", "latest gift"),
    ("Who clause 2 is for", "repeat givers"),
  ] {
    tab = open_behind(changed_elsewhere())
    enter(tab, field, typed)
    expect_refused(tab)
  }

  for button in ["Use clause 2", "Remove clause 2"] {
    tab = open_behind(changed_elsewhere())
    tab.click(button)
    expect_refused(tab)
  }

  for field in ["Gift in dollars", "Dollars a month", "Refund of gift 1"] {
    tab = open_behind(changed_elsewhere())
    show_record(tab, "Olga Park")
    enter(tab, field, "5")
    expect_refused(tab)
  }

  for button in ["Remove gift 2", "Remove pledge 1"] {
    tab = open_behind(changed_elsewhere())
    show_record(tab, "Maya Okafor")
    tab.click(button)
    expect_refused(tab)
  }
}

test "adding a figure keeps one that this tab missed" {
  set_time_limit(120s)
  var newer = small_campaign()
  newer.plan.figures.listed.insert(1, 7)
  tab = open_behind(newer)
  enter(tab, "Add a friendly figure", "8")
  expect chips(tab)[..4] == ["$5", "$7", "$8", "$10"]
}

test "a tab follows another's mailing date, and leaving its own field doesn't move it back" {
  first = open_list()
  second = open_tab("/")
  first.focus("Mailing date")
  enter(second, "Mailing date", "2027-02-02")
  first.focus("Contribution limit")
  expect first.value("Mailing date") == "2027-02-02"
    and second.value("Mailing date") == "2027-02-02"
}

test "a tab that missed a move of the mailing doesn't misdate a gift" {
  tab = open_campaign(loaded(small_file))
  show_record(tab, "Dee Park")
  var moved = loaded(small_file)
  moved.move_mailing(on("2027-06-01"))
  tab.store(:local, "campaign", json.encode(moved), is_heard: false)
  enter(tab, "Gift in dollars", "5")
  expect tab.is_visible("Another tab had changed that. Check it, and try again.")
  enter(tab, "Gift in dollars", "5")
  expect tab.texts(css(".gifts p")) == ["$5 on Feb 1, 2027"]
}

test "a tab that missed another's load still asks before replacing it" {
  for is_file in [false, true] {
    tab = open_behind(loaded(small_file))
    if is_file { load(tab, other_file) } else { tab.click("New supporters") }
    tab.click("Keep my list")
    expect mail_merge_lines(tab) == small_download
    tab.close()
  }
}

test "a rule that another tab changes while the question is open is kept" {
  first = open_list()
  second = open_tab("/")
  load(first, other_file)
  enter(second, "Contribution limit", "150")
  first.click("Replace my list")
  for tab in [first, second] {
    expect mail_merge_lines(tab)[1..] == ["Flo Marsh,50,75,100,100.00,150.00,F6,"]
  }
}

test "a limit that was lowered in another tab counts in the download" {
  first = open_office()
  second = open_tab("/")
  first.hide()
  enter(second, "Contribution limit", "15")
  first.show()
  expect mail_merge_lines(first)[1..] == ["Noor Haddad,10,15,,15.00,15.00"]
}

test "a lower limit that this tab missed counts in the download" {
  var newer = small_campaign()
  newer.plan.limit = 15
  tab = open_behind(newer)
  expect mail_merge_lines(tab)[1..] == ["Noor Haddad,10,15,,15.00,15.00"]
  expect tab.is_visible("The file has 1 letter, under a limit of $15.")
}
