import json
import test_tabs { css }
import ../office {
  at_first, card_in_sheet, enter, open_campaign, open_office, open_refunded, refusals_in_sheet,
  room_in_sheet, show_record, small_campaign, suggested, supporter_in_row,
}
import ../rules/files { loaded, small_file }

with test_tabs

test "a pledge takes room from one supporter, once" {
  set_time_limit(120s)
  tab = open_office()
  show_record(tab, "Olga Park")
  tab.type("Dollars a month", "145")
  tab.double_click("Add pledge")
  expect room_in_sheet(tab) == "$70" and card_in_sheet(tab) == "$25 $35 $50"
  tab.reload()
  expect suggested(tab) == at_first[..2] + ["$25 $35 $50"] + at_first[3..]
}

test "an old gift raises the amounts, and one today stops the letter" {
  tab = open_office()
  show_record(tab, "Noor Haddad")
  expect tab.is_visible("They haven't given yet.")
  tab.type("Days ago", "31")
  enter(tab, "Gift in dollars", "100")
  expect card_in_sheet(tab) == "$50 $100 $200"
  tab.type("Days ago", "0")
  enter(tab, "Gift in dollars", "5")
  expect card_in_sheet(tab) == ""
    and tab.texts(css(".gifts p")) == ["$5 today", "$100, 31 days ago"]
}

test "a loaded supporter's gift is added by its date, and Undo brings it back with the list" {
  tab = open_campaign(loaded(small_file))
  show_record(tab, "Ben Cho")
  expect tab.texts(css("dialog .code")) == ["ID B2"] and not tab.is_visible("Days ago")
  tab.type("Date", "2026-12-01")
  enter(tab, "Gift in dollars", "100")
  expect room_in_sheet(tab) == "$50" and card_in_sheet(tab) == "$25 $35 $50"
  tab.click("Close")

  enter(tab, "Mailing date", "2026-11-15")
  tab.click("New supporters")
  tab.click("Replace my list")
  tab.click("Undo")
  expect tab.value("Mailing date") == "2026-11-15"
  show_record(tab, "Ben Cho")
  expect tab.texts(css(".gifts p")) == ["$100 on Dec 1, 2026", "$1,000 on Oct 5, 2026"]
  expect room_in_sheet(tab) == "$50"
}

test "a new gift is dated on the mailing at first, and needs a date from 2000 to 2099" {
  tab = open_campaign(loaded(small_file))
  show_record(tab, "Dee Park")
  expect tab.value("Date") == "2027-02-01"
  tab.type("Gift in dollars", "5")
  for typed in ["", "1999-12-31", "2100-01-01"] {
    tab.type("Date", typed)
    expect tab.is_disabled("Add gift")
  }

  tab.type("Date", "2099-12-31")
  tab.click("Add gift")
  expect tab.texts(css(".gifts p")) == ["$5 on Dec 31, 2099"]
  expect room_in_sheet(tab) == "$1,495" and card_in_sheet(tab) == ""
}

test "each field of the forms says what it takes, for just as long as it's refused" {
  set_time_limit(120s)
  tab = open_refunded()
  for (name, field, accepted, refused, words) in [
    ("Eve Long", "Gift in dollars", "0.01", ["$900", "0", "1000000.01"], "without the $"),
    ("Eve Long", "Dollars a month", "1,000,000", ["$5", "1.005", "lots"], "without the $"),
    (
      "Eve Long",
      "Date",
      "2099-12-31",
      ["", "1999-12-31", "2100-01-01"],
      "Enter a date from 2000 to 2099.",
    ),
    ("Eve Long", "Payments", "60", ["", "0", "61"], "Enter from 1 to 60 payments."),
    ("Olga Park", "Days ago", "9999", ["", "-1", "10000"], "Enter from 0 to 9999 days."),
  ] {
    if name == "Olga Park" { tab.store(:local, "campaign", json.encode(small_campaign())) }
    tab.reload()
    show_record(tab, name)
    for typed in refused {
      enter(tab, field, typed)
      expect refusals_in_sheet(tab).size == 1 and refusals_in_sheet(tab)[0].contains(words)
      tab.type(field, accepted)
      expect refusals_in_sheet(tab) == []
    }
  }
}

test "a half-filled form adds nothing, and isn't carried to the next supporter" {
  tab = open_office()
  show_record(tab, "Noor Haddad")
  expect tab.is_disabled("Add gift") and tab.is_disabled("Add pledge")
  tab.type("Gift in dollars", "50")
  enter(tab, "Days ago", "")
  expect tab.is_disabled("Add gift") and room_in_sheet(tab) == "$1,000"
  tab.click("Close")
  show_record(tab, "Olga Park")
  expect tab.value("Gift in dollars") == ""
}

test "a gift that's typed for one supporter isn't left for the one whom Undo brings back" {
  set_time_limit(120s)
  tab = open_office()
  tab.click("New supporters")
  show_record(tab, supporter_in_row(2))
  tab.type("Gift in dollars", "900")
  tab.click(css("dialog [aria-label=Undo]"))
  expect tab.texts(css("dialog h2")) == ["Maya Okafor"]
  expect tab.value("Gift in dollars") == ""
}

test "what's typed in the forms lasts just as long as the sheet is about the same person" {
  set_time_limit(120s)
  fields: List<Text> = ["Gift in dollars", "Days ago", "Dollars a month", "Payments"]
  var changed = small_campaign(), replaced = small_campaign(), removed = small_campaign()
  changed.supporters[2].gifts.clear()
  replaced.supporters[2].name = "Uma Tran"
  _ = removed.supporters.remove(2)
  for (next, name, left) in [
    (changed, "Olga Park", "7|7|7|7"),
    (replaced, "Uma Tran", "|0||6"),
    (removed, "Maya Okafor", "|0||6"),
  ] {
    tab = open_office()
    show_record(tab, "Olga Park")
    for field in fields { tab.type(field, "7") }
    tab.store(:local, "campaign", json.encode(next))
    expect tab.texts(css("dialog h2")) == [name]
    expect fields.map(field => tab.value(field)).join("|") == left
    tab.close()
  }
}

test "what's typed for one supporter isn't left for another with the same name" {
  tab = open_campaign(loaded(small_file))
  show_record(tab, supporter_in_row(1))
  tab.type("Gift in dollars", "900")
  tab.store(:local, "campaign", json.encode(loaded("ID,Name,Date,Amount\nE5,Ana Ruiz,,")))
  expect tab.texts(css("dialog .code")) == ["ID E5"] and tab.value("Gift in dollars") == ""
}
