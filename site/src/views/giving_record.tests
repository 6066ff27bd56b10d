import test_tabs { css }
import ../office {
  card_in_sheet, enter, mail_merge_lines, open_campaign, open_office, open_refunded, room_in_sheet,
  room_in_table, show_record, suggested, supporter_in_row,
}
import ../rules/files { loaded, long_file }

with test_tabs

test "the record lists each gift and pledge" {
  tab = open_office()
  show_record(tab, "Maya Okafor")
  expect tab.texts(css(".bases dd")) == ["$60", "$300", "$100.50"]
  expect tab.texts(css(".gifts p"))
    == ["$500, 200 days ago", "$60, 40 days ago", "$900, 3 days ago", "$100.50, 90 days ago"]
  expect tab.value("Refund of gift 1") == "200.00"
  expect tab.texts(css(".pledges p"))
    == ["$25 a month, with 4 payments to come", "$10 a month, with 2 payments to come"]
}

test "removing a gift or a pledge frees just its own room" {
  tab = open_office()
  show_record(tab, "Maya Okafor")
  tab.click("Remove pledge 2")
  expect room_in_sheet(tab) == "$439.50"
  tab.click("Remove gift 4")
  expect room_in_sheet(tab) == "$540" and card_in_sheet(tab) == "$150 $250 $500"
  tab.click("Undo")
  expect room_in_sheet(tab) == "$439.50"
}

test "a double click on Remove takes one gift" {
  set_time_limit(120s)
  tab = open_office()
  show_record(tab, "Maya Okafor")
  tab.double_click("Remove gift 1")
  expect room_in_sheet(tab) == "$719.50"
}

test "a refund gives room back, but can't be more than its gift" {
  tab = open_office()
  show_record(tab, "Ravi Gill")
  for typed in ["880.01", "-1"] {
    enter(tab, "Refund of gift 1", typed)
    expect tab.is_visible("A refund of this gift is from $0 to $880.")
    expect room_in_sheet(tab) == "$120" and tab.value("Refund of gift 1") == "0.00"
  }

  enter(tab, "Refund of gift 1", "680")
  expect room_in_sheet(tab) == "$800" and card_in_sheet(tab) == "$100 $200 $350"
}

test "a blank refund counts as 0, as one step, unless it's abandoned with Escape" {
  set_time_limit(120s)
  tab = open_refunded()
  for blank in ["", "  "] {
    show_record(tab, "Eve Long")
    tab.type("Refund of gift 1", blank)
    tab.press("escape")
    expect room_in_table(tab) == "$1,100"

    show_record(tab, "Eve Long")
    tab.type("Refund of gift 1", blank)
    tab.click("Close")
    expect tab.texts(css(".books dd"))[3] == "$0"
    expect mail_merge_lines(tab)[1..] == ["Eve Long,50,75,100,100.00,1500.00,E5,"]
    tab.click("Undo")
    expect tab.texts(css(".books dd"))[3] == "$1,000" and suggested(tab) == ["$350 $500 $1,000"]
  }
}

test "a sheet with thousands of gifts draws only some of them, and counts them all" {
  set_time_limit(120s)
  tab = open_campaign(loaded(long_file(2000, ids: 1, amount: "0.50")))
  show_record(tab, supporter_in_row(1))
  tab.click("Remove gift 2")
  expect tab.count(css(".gifts p")) < 200 and room_in_sheet(tab) == "$500.50"
}

test "a sheet with 201 pledges draws only some of them, and counts them all" {
  set_time_limit(120s)
  rows = "\nP1,Pia Roy,,,2,1".repeat(201)
  tab = open_campaign(loaded("ID,Name,Date,Amount,Monthly,Payments left{rows}"))
  show_record(tab, "Pia Roy")
  expect room_in_sheet(tab) == "$1,098" and tab.count(css(".pledges p")) < 200
  expect tab.texts(css(".pledges p"))[0] == "$2 a month, with 1 payment to come"
  tab.click("Remove pledge 2")
  tab.click("Close")
  expect mail_merge_lines(tab)[1..] == ["Pia Roy,25,35,75,1100.00,1500.00,P1,"]
}
