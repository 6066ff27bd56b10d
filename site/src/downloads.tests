// When the page downloads a file. These run in Chromium, since the simulated browser doesn't send a
// form at all the same keys.
import clock { FakeClock }
import test_tabs { BrowserTab, css, open_tab }
import ./office { enter, february_first, load, suggested }

with Clock = FakeClock { ms: february_first }, test_tabs

const download = "Download for mail merge"
const two_supporters = "ID,Name,Date,Amount\nC3,Cy Dole,2027-01-18,40\nD4,Dee Park,,\n"
const headings = "Name,Amount 1,Amount 2,Amount 3,Room left,Limit,ID,Address"
const cy_letter = "Cy Dole,35,50,100,1460.00,1500.00,C3,"
const dee_letter = "Dee Park,25,35,75,1500.00,1500.00,D4,"

// Asking for a size is what moves a test to Chromium.
fn in_chromium(tab: BrowserTab) -> BrowserTab {
  _ = tab.bounding_box(css("html"))
  tab
}

fn open_two_supporters() -> BrowserTab {
  tab = in_chromium(open_tab("/"))
  load(tab, two_supporters)
  tab
}

// The lines of every file so far.
fn files(tab: BrowserTab) -> List<List<Text>> {
  tab.downloads().map(file => file.text().lines().map(line => Text(line)))
}

fn tells_of_a_file(tab: BrowserTab) -> Bool { tab.has_text(css("body"), "The file has") }

fn is_red(tab: BrowserTab, field: Str) -> Bool { tab.is_visible(css("{field}:user-invalid")) }

test "Enter sets the mailing date as one step, and gives no file" {
  set_time_limit(120s)
  tab = open_two_supporters()
  enter(tab, "Mailing date", "2027-02-02")
  expect suggested(tab)[0] == "$35 $50 $100"
  expect files(tab) == [] and not tells_of_a_file(tab)
  tab.click("Undo")
  expect tab.value("Mailing date") == "2027-02-01"
  expect tab.texts(css(".supporters tbody tr:first-child td")).last() == "Skipped"
}

test "Enter in a mailing date that hasn't changed gives no file" {
  set_time_limit(120s)
  tab = open_two_supporters()
  tab.press_in("Mailing date", "enter")
  expect files(tab) == [] and tab.value("Mailing date") == "2027-02-01"
}

test "trying three dates and then pressing Download gives one file, for the last" {
  set_time_limit(120s)
  tab = open_two_supporters()
  for date in ["2027-03-01", "2027-02-02", "2027-01-10"] { enter(tab, "Mailing date", date) }
  tab.click(download)
  expect files(tab) == [[headings, dee_letter]] and tells_of_a_file(tab)
}

test "Enter on Download gives one file, for a date that was typed but not entered" {
  set_time_limit(120s)
  tab = open_two_supporters()
  tab.type("Mailing date", "2027-02-02")
  tab.press_in(download, "enter")
  expect files(tab) == [[headings, cy_letter, dee_letter]]
}

test "a refused date stops the download, and mending it doesn't start one" {
  set_time_limit(120s)
  tab = open_two_supporters()
  enter(tab, "Mailing date", "1999-12-31")
  tab.click(download)
  expect tab.value("Mailing date") == "1999-12-31" and is_red(tab, "[type=date]")
  expect files(tab) == []
  enter(tab, "Mailing date", "2027-02-01")
  expect not is_red(tab, "[type=date]") and files(tab) == []
}

test "Enter in the mailing date keeps the focus there while a number is refused" {
  set_time_limit(120s)
  tab = open_two_supporters()
  enter(tab, "Contribution limit", "$500")
  tab.press_in("Mailing date", "enter")
  expect is_red(tab, "#limit") and tab.is_focused("Mailing date")
}

test "Enter in the rules, the search or a gift's date gives no file" {
  set_time_limit(120s)
  tab = open_two_supporters()
  numbers: List<Text> = [
    "Contribution limit", "Days in clause 1", "Dollars in clause 3", "Percent in clause 4",
    "Days in clause 4", "First percent in clause 5", "Second percent in clause 5",
    "Third percent in clause 5", "Smallest amount to ask for, in dollars",
  ]
  expect tab.count(css(".rules input[inputmode]")) == numbers.size
  for field in numbers + ["Find a supporter"] { tab.press_in(field, "enter") }

  tab.click("Dee Park")
  tab.click("Gifts and pledges")
  tab.type("Gift in dollars", "100")
  enter(tab, "Date", "2026-12-01")
  expect tab.texts(css(".gifts p")) == ["$100 on Dec 1, 2026"]
  expect tab.texts(css(".reply-card li")) == ["$100", "$150", "$250"]
  tab.click("Close")
  expect tab.texts(css(".supporters tbody tr:last-child td"))[3] == "$1,400"
  expect files(tab) == []
}
