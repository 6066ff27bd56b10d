import json
import test_tabs { css, wait }
import ../office {
  at_first, card_in_sheet, enter, mail_merge_lines, open_campaign, open_office, room_in_sheet,
  show_record, small_campaign, suggested, supporter_in_row,
}
import ../rules/files { loaded, long_file, small_file }

with test_tabs

test "the record lists each gift and pledge" {
  tab = open_office()
  show_record(tab, "Maya Okafor")
  expect tab.texts(css(".bases dd")) == ["$60", "$300", "$100.50"]
  expect tab.texts(css(".gifts p"))
    == ["$500, 200 days ago", "$60, 40 days ago", "$900, 3 days ago", "$100.50, 90 days ago"]
  expect tab.value("Refund of gift 1") == "200.00"
  expect tab.texts(css(".pledges p"))
    == ["$25 a month, with 4 payments to come", "$10 a month, with 2 payments to come"]
}

test "removing a gift or a pledge frees just its own room" {
  tab = open_office()
  show_record(tab, "Maya Okafor")
  tab.click("Remove pledge 2")
  expect room_in_sheet(tab) == "$439.50"
  tab.click("Remove gift 4")
  expect room_in_sheet(tab) == "$540" and card_in_sheet(tab) == "$150 $250 $500"
  tab.click("Undo")
  expect room_in_sheet(tab) == "$439.50"
}

test "a double click on Remove takes one gift" {
  set_time_limit(120s)
  tab = open_office()
  show_record(tab, "Maya Okafor")
  tab.double_click("Remove gift 1")
  expect room_in_sheet(tab) == "$719.50"
}

test "a refund gives room back, but can't be more than its gift" {
  tab = open_office()
  show_record(tab, "Ravi Gill")
  for typed in ["880.01", "-1"] {
    enter(tab, "Refund of gift 1", typed)
    expect tab.is_visible("A refund of this gift is from $0 to $880.")
    expect room_in_sheet(tab) == "$120" and tab.value("Refund of gift 1") == "0.00"
  }

  enter(tab, "Refund of gift 1", "680")
  expect room_in_sheet(tab) == "$800" and card_in_sheet(tab) == "$100 $200 $350"
}

test "a pledge takes room from one supporter, once" {
  set_time_limit(120s)
  tab = open_office()
  show_record(tab, "Olga Park")
  tab.type("Dollars a month", "145")
  tab.double_click("Add pledge")
  expect room_in_sheet(tab) == "$70" and card_in_sheet(tab) == "$25 $35 $50"
  tab.reload()
  expect suggested(tab) == at_first[..2] + ["$25 $35 $50"] + at_first[3..]
}

test "an old gift raises the amounts, and one today stops the letter" {
  tab = open_office()
  show_record(tab, "Noor Haddad")
  expect tab.is_visible("They haven't given yet.")
  tab.type("Days ago", "31")
  enter(tab, "Gift in dollars", "100")
  expect card_in_sheet(tab) == "$50 $100 $200"
  tab.type("Days ago", "0")
  enter(tab, "Gift in dollars", "5")
  expect card_in_sheet(tab) == ""
    and tab.texts(css(".gifts p")) == ["$5 today", "$100, 31 days ago"]
}

test "a half-filled form adds nothing, and isn't carried to the next supporter" {
  tab = open_office()
  show_record(tab, "Noor Haddad")
  expect tab.is_disabled("Add gift") and tab.is_disabled("Add pledge")
  tab.type("Gift in dollars", "50")
  enter(tab, "Days ago", "")
  expect tab.is_disabled("Add gift") and room_in_sheet(tab) == "$1,000"
  tab.click("Close")
  show_record(tab, "Olga Park")
  expect tab.value("Gift in dollars") == ""
}

test "a gift that's typed for one supporter isn't left for the one whom Undo brings back" {
  set_time_limit(120s)
  tab = open_office()
  tab.click("New supporters")
  show_record(tab, supporter_in_row(2))
  tab.type("Gift in dollars", "900")
  tab.click(css("dialog [aria-label=Undo]"))
  expect tab.texts(css("dialog h2")) == ["Maya Okafor"]
  expect tab.value("Gift in dollars") == ""
}

test "what's typed in the forms lasts just as long as the sheet is about the same person" {
  set_time_limit(120s)
  fields: List<Text> = ["Gift in dollars", "Days ago", "Dollars a month", "Payments"]
  var changed = small_campaign(), replaced = small_campaign(), removed = small_campaign()
  changed.supporters[2].gifts.clear()
  replaced.supporters[2].name = "Uma Tran"
  _ = removed.supporters.remove(2)
  for (next, name, left) in [
    (changed, "Olga Park", "7|7|7|7"),
    (replaced, "Uma Tran", "|0||6"),
    (removed, "Maya Okafor", "|0||6"),
  ] {
    tab = open_office()
    show_record(tab, "Olga Park")
    for field in fields { tab.type(field, "7") }
    tab.store(:local, "campaign", json.encode(next))
    expect tab.texts(css("dialog h2")) == [name]
    expect fields.map(field => tab.value(field)).join("|") == left
    tab.close()
  }
}

test "a loaded supporter's gift is added by its date, and Undo brings it back with the list" {
  tab = open_campaign(loaded(small_file))
  show_record(tab, "Ben Cho")
  expect tab.texts(css("dialog .code")) == ["ID B2"] and not tab.is_visible("Days ago")
  tab.type("Date", "2026-12-01")
  enter(tab, "Gift in dollars", "100")
  expect room_in_sheet(tab) == "$50" and card_in_sheet(tab) == "$25 $35 $50"
  tab.click("Close")

  enter(tab, "Mailing date", "2026-11-15")
  tab.click("New supporters")
  tab.click("Replace my list")
  tab.click("Undo")
  expect tab.value("Mailing date") == "2026-11-15"
  show_record(tab, "Ben Cho")
  expect tab.texts(css(".gifts p")) == ["$100 on Dec 1, 2026", "$1,000 on Oct 5, 2026"]
  expect room_in_sheet(tab) == "$50"
}

test "a new gift is dated on the mailing at first, and needs a date from 2000 to 2099" {
  tab = open_campaign(loaded(small_file))
  show_record(tab, "Dee Park")
  expect tab.value("Date") == "2027-02-01"
  tab.type("Gift in dollars", "5")
  for typed in ["", "1999-12-31", "2100-01-01"] {
    tab.type("Date", typed)
    expect tab.is_disabled("Add gift")
  }

  tab.type("Date", "2099-12-31")
  tab.click("Add gift")
  expect tab.texts(css(".gifts p")) == ["$5 on Dec 31, 2099"]
  expect room_in_sheet(tab) == "$1,495" and card_in_sheet(tab) == ""
}

test "what's typed for one supporter isn't left for another with the same name" {
  tab = open_campaign(loaded(small_file))
  show_record(tab, supporter_in_row(1))
  tab.type("Gift in dollars", "900")
  tab.store(:local, "campaign", json.encode(loaded("ID,Name,Date,Amount\nE5,Ana Ruiz,,")))
  expect tab.texts(css("dialog .code")) == ["ID E5"] and tab.value("Gift in dollars") == ""
}

test "the notice of a gift that another tab's load dropped waits for this tab to be seen" {
  tab = open_campaign(loaded(small_file))
  show_record(tab, supporter_in_row(1))
  tab.type("Gift in dollars", "900")
  tab.hide()
  tab.store(:local, "campaign", json.encode(loaded("ID,Name,Date,Amount\nF6,Flo Marsh,,")))
  wait(5m)
  tab.show()
  expect tab.is_visible("The gift “900” for Ana Ruiz wasn't added.")
}

test "a sheet with thousands of gifts draws only some of them, and counts them all" {
  set_time_limit(120s)
  tab = open_campaign(loaded(long_file(2000, ids: 1, amount: "0.50")))
  show_record(tab, supporter_in_row(1))
  tab.click("Remove gift 2")
  expect tab.count(css(".gifts p")) < 200 and room_in_sheet(tab) == "$500.50"
}

test "a sheet with 201 pledges draws only some of them, and counts them all" {
  set_time_limit(120s)
  rows = "\nP1,Pia Roy,,,2,1".repeat(201)
  tab = open_campaign(loaded("ID,Name,Date,Amount,Monthly,Payments left{rows}"))
  show_record(tab, "Pia Roy")
  expect room_in_sheet(tab) == "$1,098" and tab.count(css(".pledges p")) < 200
  expect tab.texts(css(".pledges p"))[0] == "$2 a month, with 1 payment to come"
  tab.click("Remove pledge 2")
  tab.click("Close")
  expect mail_merge_lines(tab)[1..] == ["Pia Roy,25,35,75,1100.00,1500.00,P1,"]
}
