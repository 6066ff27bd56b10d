// The keys for Undo and Redo. These run in Chromium, which has an undo of its own for typing, and
// keeps one history for all the fields on a page.
import clock { FakeClock }
import test_tabs { BrowserTab, css, open_tab, wait }
import ../office { enter, february_first, in_chromium, load, mail_merge_lines, suggested }

with Clock = FakeClock { ms: february_first }, test_tabs

const limit = "Contribution limit"
const featured = "Featured amount, in dollars"
const letter_under_500 = "Eve Long,50,75,100,100.00,500.00,E5,"

fn open_eve() -> BrowserTab {
  tab = in_chromium(open_tab("/"))
  load(tab, "ID,Name,Date,Amount\nE5,Eve Long,2026-12-01,400")
  tab
}

test "Ctrl+Z takes back a removed figure or an entered date, and leaves the limit" {
  set_time_limit(120s)
  tab = open_eve()
  enter(tab, limit, "500")
  tab.click("Remove: $750")
  tab.press("ctrl+z")
  expect tab.value(limit) == "500" and tab.is_visible("Remove: $750")

  enter(tab, "Mailing date", "2026-12-10")
  expect suggested(tab) == ["No letter"]
  tab.press("ctrl+z")
  expect tab.value("Mailing date") == "2027-02-01"
  expect mail_merge_lines(tab)[1..] == [letter_under_500]
}

test "the keys in a search box change only its text, however often they're pressed" {
  set_time_limit(120s)
  for box in ["Find a supporter", "Follow someone else"] {
    tab = open_eve()
    enter(tab, limit, "500")
    tab.type(box, "eve")
    for (key, left) in [("ctrl+z", ""), ("ctrl+shift+z", "eve")] {
      for _ in 0..5 {
        tab.press(key)
        wait(1s)
        expect tab.value(limit) == "500" and suggested(tab) == ["$50 $75 $100"]
      }

      expect tab.value(box) == left
    }

    tab.press("escape")
    expect mail_merge_lines(tab)[1..] == [letter_under_500]
    tab.store(:local, "campaign", none)
    tab.close()
  }
}

test "the keys undo and redo a removed figure, and leave the featured amount" {
  set_time_limit(120s)
  tab = open_eve()
  enter(tab, featured, "250")
  tab.click("Remove: $15")
  tab.press("ctrl+z")
  expect tab.value(featured) == "250" and tab.is_visible("Remove: $15")
  expect mail_merge_lines(tab)[1..] == ["Eve Long,250,500,1000,1100.00,1500.00,E5,"]
  tab.press("ctrl+shift+z")
  expect tab.value(featured) == "250" and not tab.is_visible("Remove: $15")
}

test "amid typing, Ctrl+Z goes back to the number that was entered, and no further" {
  set_time_limit(120s)
  tab = open_eve()
  enter(tab, limit, "500")
  tab.press("7")
  expect tab.value(limit) == "5007"
  for _ in 0..3 { tab.press("ctrl+z") }
  expect tab.value(limit) == "500"
  expect mail_merge_lines(tab)[1..] == [letter_under_500]
}
