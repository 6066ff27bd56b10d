// Work that was saved earlier, that can't be read, or that can't be saved.
import clock { FakeClock }
import test_tabs { css, open_tab, wait }
import ./office { enter, february_first, load, mail_merge_lines, open_list, open_office, suggested }
import ./rules/files { small_download, small_file }

with Clock = FakeClock { ms: february_first }, test_tabs

test "saved work that breaks a rule isn't used, and the page says so" {
  tab = open_office()
  expect tab.count(css(".alert")) == 0
  text = tab.stored(:local, "campaign") else panic("it was just stored")
  tab.store(:local, "campaign", text.replace(`"refunded":200.00`, `"refunded":9000.00`))
  tab.reload()
  expect tab.has_text(css(".alert"), "couldn't be read")
  expect tab.value("Contribution limit") == "1500.00"
}

test "a campaign that was saved before lists could be loaded still opens" {
  tab = open_tab("/")
  tab.store(
    :local,
    "campaign",
    concat([
      `{"plan":{"limit":900.00,"clauses":[],"smallest":10,"figures":{"listed":[15,20]},`,
      `"fallback":"friendly"},"supporters":[{"id":0,"name":"Ada Gill",`,
      `"gifts":[{"days_ago":9999,"amount":50.00,"refunded":5.00}],`,
      `"pledges":[{"monthly":10.00,"payments_left":3}]}]}`,
    ]).utf8_lossy(),
  )
  tab.reload()
  expect tab.value("Featured amount, in dollars") == ""
  expect mail_merge_lines(tab)
    == ["Name,Amount 1,Amount 2,Amount 3,Room left,Limit", "Ada Gill,10,15,20,825.00,900.00"]
}

test "a list that was saved before columns were named opens, and names none" {
  tab = open_list()
  text = tab.stored(:local, "campaign") else panic("it was just loaded")
  expect text.contains(`,"ignored_columns":[]`)
  tab.store(:local, "campaign", text.replace(`,"ignored_columns":[]`, ""))
  tab.reload()
  expect tab.count(css(".ignored")) == 0 and mail_merge_lines(tab) == small_download
}

test "a saved campaign keeps its choice" {
  for (saved, card) in [
    ("friendly", "$50 $75 $100"),
    ("all_room", "$75 $100 $120"),
    ("nothing", "No letter"),
  ] {
    tab = open_office()
    text = tab.stored(:local, "campaign") else panic("it was just stored")
    tab.store(:local, "campaign", text.replace(`"fallback":"friendly"`, "\"fallback\":\"{saved}\""))
    tab.reload()
    expect tab.value("When an amount doesn't fit") == saved and suggested(tab)[5] == card
    tab.close()
  }
}

test "the page says that the list couldn't be saved, for as long as it isn't" {
  tab = open_tab("/")
  tab.set_storage_full(true)
  load(tab, small_file)
  wait(5m)
  expect mail_merge_lines(tab) == small_download
  expect tab.has_text(css(".my-list .alert"), "couldn't save your list")

  tab.set_storage_full(false)
  enter(tab, "Smallest amount to ask for, in dollars", "11")
  expect tab.count(css(".my-list .alert")) == 0
  tab.reload()
  expect mail_merge_lines(tab) == small_download
}

test "a lower limit that couldn't be saved still counts in the download" {
  tab = open_office()
  tab.set_storage_full(true)
  enter(tab, "Contribution limit", "15")
  enter(tab, "Smallest amount to ask for, in dollars", "12")
  expect mail_merge_lines(tab)[1..] == ["Noor Haddad,12,15,,15.00,15.00"]
}
