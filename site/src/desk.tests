import json
import test_tabs { BrowserTab, css, open_tab }
import ./office {
  at_first, enter, mail_merge_lines, open_behind, open_office, show_record, small_campaign,
  suggested,
}
import ./rules/supporter { Gift }

with test_tabs

test "Undo and Redo go a change at a time, by button or by key" {
  set_time_limit(120s)
  tab = open_office()
  expect tab.is_disabled("Undo") and tab.is_disabled("Redo")
  enter(tab, "Contribution limit", "900.50")
  tab.click("Presets")
  tab.click("Blank page")
  tab.click("Undo")
  expect tab.count(css(".clause")) == 4 and tab.value("Contribution limit") == "900.50"
  tab.press("ctrl+z")
  expect suggested(tab) == at_first and tab.is_disabled("Undo")
  tab.press("ctrl+shift+z")
  expect tab.value("Contribution limit") == "900.50"
  tab.click("Redo")
  tab.reload()
  expect tab.count(css(".clause")) == 0
}

test "a change that changes nothing isn't a step" {
  tab = open_office()
  enter(tab, "Contribution limit", "1,000")
  expect tab.is_disabled("Undo")
}

test "two tabs keep each other's changes, and Undo can't erase the other's" {
  first = open_office()
  second = open_tab("/")
  enter(first, "Contribution limit", "900.50")
  second.click("Remove clause 1")
  for tab in [first, second] {
    expect tab.count(css(".clause")) == 3 and tab.value("Contribution limit") == "900.50"
  }

  expect first.is_disabled("Undo")
}

test "saved work that breaks a rule isn't used, and the page says so" {
  tab = open_office()
  expect tab.count(css(".alert")) == 0
  text = tab.stored(:local, "campaign") else panic("it was just stored")
  tab.store(:local, "campaign", text.replace(`"refunded":200.00`, `"refunded":9000.00`))
  tab.reload()
  expect tab.has_text(css(".alert"), "couldn't be read")
  expect tab.value("Contribution limit") == "1500.00"
}

test "a double click on any Remove button does what one click does" {
  set_time_limit(180s)
  for (button, is_in_sheet) in [
    ("Remove clause 1", false),
    ("Remove clause 2", false),
    ("Remove: $10", false),
    ("Remove pledge 1", true),
    ("Remove gift 1", true),
    ("Remove gift 3", true),
  ] {
    tab = open_office()
    if is_in_sheet { show_record(tab, "Maya Okafor") }

    tab.click(button)
    after_one = tab.stored(:local, "campaign")
    undo = if is_in_sheet { css("dialog [aria-label=Undo]") } else { "Undo" }
    tab.click(undo)
    expect tab.stored(:local, "campaign") != after_one
    tab.double_click(button)
    expect tab.stored(:local, "campaign") == after_one
    tab.close()
  }
}

test "the keys undo and redo a change wherever it was made" {
  set_time_limit(120s)
  for (button, is_in_sheet) in [
    ("Use clause 1", false),
    ("Remove clause 2", false),
    ("New supporters", false),
    ("Remove gift 1", true),
    ("Remove pledge 1", true),
  ] {
    tab = open_office()
    if is_in_sheet { show_record(tab, "Maya Okafor") }

    before = tab.stored(:local, "campaign")
    tab.click(button)
    after = tab.stored(:local, "campaign")
    tab.press("ctrl+z")
    expect after != before and tab.stored(:local, "campaign") == before
    tab.press("ctrl+shift+z")
    expect tab.stored(:local, "campaign") == after
    tab.close()
  }
}

// What another tab made of the small campaign. Clause 2 and Olga have gone, and others have their
// ids, as after a preset or New supporters.
fn changed_elsewhere() -> Campaign {
  var newer = small_campaign()
  newer.plan.limit = 900
  newer.plan.figures.listed = [7, 50]
  newer.plan.clauses[1].action = :start_at(40)
  newer.plan.clauses[2].action = :spread([50, 100, 300])
  newer.supporters[0].add_gift(Gift { days_ago: 60, amount: 5 })
  newer.supporters[2].name = "Uma Tran"
  newer
}

// Closes the tab, and expects that it saved what the other tab did, with just this change.
fn expect_added(tab: BrowserTab, make_change: fn(edit Campaign)) {
  var both = changed_elsewhere()
  make_change(edit both)
  expect tab.stored(:local, "campaign") == json.encode(both)
  tab.close()
}

fn expect_refused(tab: BrowserTab) {
  expect tab.stored(:local, "campaign") == json.encode(changed_elsewhere())
  expect tab.is_visible("Another tab had changed that. Check it, and try again.")
  tab.close()
}

test "a tab that missed a save adds its own change, and erases nothing" {
  set_time_limit(180s)
  var tab = open_behind(changed_elsewhere())
  enter(tab, "Smallest amount to ask for, in dollars", "12")
  expect_added(tab, it => it.plan.smallest = 12)

  tab = open_behind(changed_elsewhere())
  enter(tab, "Featured amount, in dollars", "250")
  expect_added(tab, it => it.plan.featured = 250)

  tab = open_behind(changed_elsewhere())
  enter(tab, "Days in clause 1", "6")
  expect_added(tab, it => it.plan.clauses[0].audience = :recent(6))

  tab = open_behind(changed_elsewhere())
  show_record(tab, "Ravi Gill")
  enter(tab, "Refund of gift 1", "680")
  expect_added(tab, it => it.supporters[5].gifts[0].refunded = 680)

  tab = open_behind(changed_elsewhere())
  tab.click("Remove: $50")
  expect_added(tab, it => it.plan.figures.listed = [7])

  tab = open_behind(changed_elsewhere())
  enter(tab, "Add a friendly figure", "7")
  expect_added(tab, _ => {})
}

test "a tab that missed a save won't change a clause or a supporter that it hasn't shown" {
  set_time_limit(240s)
  for (field, typed) in [
    ("First percent in clause 3", "60"),
    ("Gift in clause 2", "latest gift"),
    ("Who clause 2 is for", "repeat givers"),
  ] {
    tab = open_behind(changed_elsewhere())
    enter(tab, field, typed)
    expect_refused(tab)
  }

  for button in ["Use clause 2", "Remove clause 2"] {
    tab = open_behind(changed_elsewhere())
    tab.click(button)
    expect_refused(tab)
  }

  for field in ["Gift in dollars", "Dollars a month", "Refund of gift 1"] {
    tab = open_behind(changed_elsewhere())
    show_record(tab, "Olga Park")
    enter(tab, field, "5")
    expect_refused(tab)
  }

  for button in ["Remove gift 2", "Remove pledge 1"] {
    tab = open_behind(changed_elsewhere())
    show_record(tab, "Maya Okafor")
    tab.click(button)
    expect_refused(tab)
  }
}

test "an entry and the press that leaves its field both count, by mouse or by finger" {
  set_time_limit(120s)
  tab = open_office()
  tab.type("Days in clause 1", "6")
  tab.click("Use clause 1")
  tab.type("First percent in clause 3", "60")
  tab.tap("Use clause 3")
  show_record(tab, "Maya Okafor")
  tab.type("Refund of gift 1", "0")
  tab.tap("Remove pledge 1")

  var both = small_campaign()
  both.plan.clauses[0] = Clause { id: 0, action: :skip, audience: :recent(6), is_on: false }
  both.plan.clauses[2] = Clause { id: 2, action: :spread([60, 100, 200]), is_on: false }
  both.supporters[0].gifts[0].refunded = 0
  _ = both.supporters[0].pledges.remove(0)
  expect tab.stored(:local, "campaign") == json.encode(both)
}

test "a campaign that was saved before lists could be loaded still opens" {
  tab = open_tab("/")
  tab.store(
    :local,
    "campaign",
    concat([
      `{"plan":{"limit":900.00,"clauses":[],"smallest":10,"figures":{"listed":[15,20]},`,
      `"fallback":"friendly"},"supporters":[{"id":0,"name":"Ada Gill",`,
      `"gifts":[{"days_ago":9999,"amount":50.00,"refunded":5.00}],`,
      `"pledges":[{"monthly":10.00,"payments_left":3}]}]}`,
    ]).utf8_lossy(),
  )
  tab.reload()
  expect tab.value("Featured amount, in dollars") == ""
  expect mail_merge_lines(tab)
    == ["Name,Amount 1,Amount 2,Amount 3,Room left,Limit", "Ada Gill,10,15,20,825.00,900.00"]
}
