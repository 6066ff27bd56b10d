import clock { FakeClock }
import test_tabs { BrowserTab, css, open_blank_tab, wait }
import ../office {
  enter, february_first, files_so_far, in_chromium, is_red, load, mail_merge_lines, open_list,
  show_record, suggested,
}
import ../rules/files { small_download, small_file, two_supporters }

with Clock = FakeClock { ms: february_first }, test_tabs

fn shown(tab: BrowserTab) -> Text { tab.value("Mailing date") }

test "the mailing date is today at first, by the device's own calendar" {
  tab = open_blank_tab()
  tab.set_time_zone("Pacific/Honolulu")
  tab.visit("/")
  expect not tab.is_visible("Mailing date")
  load(tab, small_file)
  expect tab.is_visible("Mailing date") and shown(tab) == "2027-01-31"
  wait(48h)
  tab.reload()
  expect shown(tab) == "2027-01-31"
  show_record(tab, "Ben Cho")
  expect tab.texts(css(".gifts p")) == ["$1,000 on Oct 5, 2026"]
}

test "clauses count back from the mailing date, which is saved and can be undone" {
  tab = open_list()
  enter(tab, "Mailing date", "2027-02-02")
  expect suggested(tab)[2..] == ["$35 $50 $100", "$25 $35 $75", "$150 $250 $350"]
  enter(tab, "Mailing date", "2027-01-10")
  expect tab.texts(css(".supporters tbody tr:nth-child(3) td"))
    .join(" | ")
    .ends_with("$1,460 | No letter | Skipped")
  tab.click("Undo")
  expect shown(tab) == "2027-02-02"
  tab.reload()
  expect shown(tab) == "2027-02-02" and suggested(tab)[2] == "$35 $50 $100"
}

test "the mailing date stays for another file, and goes with the list" {
  tab = open_list()
  enter(tab, "Mailing date", "2027-02-02")
  load(tab, "ID,Name,Date,Amount\nC3,Cy Dole,2027-01-18,40")
  tab.click("Replace my list")
  expect shown(tab) == "2027-02-02" and suggested(tab) == ["$35 $50 $100"]
  tab.click("New supporters")
  tab.click("Replace my list")
  expect not tab.is_visible("Mailing date")
  load(tab, small_file)
  expect shown(tab) == "2027-02-01"
}

test "a date that's typed a key at a time is one step, and counts in the download" {
  set_time_limit(120s)
  tab = open_list()
  tab.focus("Mailing date")
  for key in "12152028".chars { tab.press("{key}") }
  expect mail_merge_lines(tab)[3].starts_with("Cy Dole,35,50,75,")
  expect shown(tab) == "2028-12-15"
  tab.click("Undo")
  expect shown(tab) == "2027-02-01" and mail_merge_lines(tab) == small_download
}

test "a date that's refused changes nothing, and stops the download" {
  set_time_limit(120s)
  tab = open_list()
  before = tab.stored(:local, "campaign")
  for typed in ["1999-12-31", "2100-01-01", ""] {
    enter(tab, "Mailing date", typed)
    tab.click("Download for mail merge")
    expect tab.downloads().is_empty() and tab.stored(:local, "campaign") == before
  }

  enter(tab, "Mailing date", "2027-02-01")
  expect mail_merge_lines(tab) == small_download
}

test "a refused date stops the download, and mending it doesn't start one" {
  set_time_limit(120s)
  tab = in_chromium(open_list(two_supporters))
  enter(tab, "Mailing date", "1999-12-31")
  tab.click("Download for mail merge")
  expect tab.value("Mailing date") == "1999-12-31" and is_red(tab, "[type=date]")
  expect files_so_far(tab) == []
  enter(tab, "Mailing date", "2027-02-01")
  expect not is_red(tab, "[type=date]") and files_so_far(tab) == []
}
