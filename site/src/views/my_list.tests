import clock { FakeClock }
import test_tabs { BrowserTab, css, wait }
import ../office {
  at_first, books, enter, february_first, load, mail_merge_lines, open_list, open_office, suggested,
}
import ../rules/files {
  long_file, misheaded_file, other_file, refunded_file, small_download, small_file, spoiled_file,
}

with Clock = FakeClock { ms: february_first }, test_tabs

fn listed(tab: BrowserTab) -> List<Text> { tab.texts(css(".problems li")) }

test "a good file is added up, and gives the same download after a reload" {
  tab = open_list()
  for _ in 0..2 {
    expect books(tab) == "Supporters 5, Gifts 5, Given $1,440, Refunded $250, Pledged $600"
    expect tab.texts(css(".shared li")) == ["Ana Ruiz: 007, E5"]
    expect suggested(tab)[2] == "No letter"
    expect tab.texts(css(".supporters tbody .status"))[2] == "Skipped"
    expect mail_merge_lines(tab) == small_download
    tab.reload()
  }
}

test "a load keeps the rules, and is one step of Undo" {
  tab = open_office()
  load(tab, "\u{feff}ID,Name,Date,Amount\r\n1,Zoë Ito,1/8/2026,60\r\n")
  expect mail_merge_lines(tab)[1..] == ["Zoë Ito,25,50,100,940.00,1000.00,1,"]
  expect tab.count(css(".shared")) == 0
  tab.click("Undo")
  expect suggested(tab) == at_first and books(tab) == "" and tab.is_disabled("Undo")
  tab.click("Redo")
  expect books(tab) == "Supporters 1, Gifts 1, Given $60, Refunded $0, Pledged $0"
}

test "a file with problems changes nothing, and each is listed" {
  tab = open_office()
  before = tab.stored(:local, "campaign")
  load(tab, spoiled_file)
  expect tab.is_visible("The file has 4 problems, so nothing was loaded.")
  expect listed(tab) == [
    "Row 3, Date: It has “2/30/2026”. A gift needs a date from 2000 to 2099, such as 2027-01-08 or 1/8/2027.",
    "Row 5, Refunded: It has “40.01”. A refund can't be more than its gift of $40.",
    "Row 6, Payments left: It's blank. A pledge needs a whole number of payments, from 1 to 60.",
    "Row 8, Name: It has “Ana Ruiz”. In row 7, ID “D4” is “Dee Park”.",
  ]
  expect suggested(tab) == at_first and tab.is_disabled("Undo")
  expect tab.stored(:local, "campaign") == before
}

test "the first 20 problems are listed, and the rest are counted" {
  tab = open_office()
  for (rows, rest) in [(25, "There are 5 more."), (21, "There is 1 more."), (20, "")] {
    load(tab, long_file(rows, ids: 3, amount: "lots"))
    expect listed(tab).size == 20 and listed(tab)[19].starts_with("Row 21, Amount:")
    expect tab.texts(css(".problems p")).join("") == rest
  }
}

test "the problems stay until they're dismissed, or another file is loaded" {
  tab = open_office()
  load(tab, "Name,Date,Amount\nAl,,")
  enter(tab, "Contribution limit", "900")
  tab.click("Undo")
  wait(5m)
  expect listed(tab) == ["Row 1, ID: This heading is missing."]
  tab.click("Dismiss")
  expect listed(tab) == []

  load(tab, concat(["ID,Name,Date,Amount\n1,Zo", [0xeb], ",,"]))
  expect listed(tab) == ["Row 2: It isn't UTF-8 text. Save the file as CSV UTF-8."]
  load(tab, small_file)
  expect listed(tab) == [] and suggested(tab).size == 5
}

test "another good file asks first, and a bad one doesn't" {
  tab = open_list()
  load(tab, spoiled_file)
  expect tab.count(css("dialog")) == 0 and listed(tab).size == 4
  load(tab, other_file)
  expect tab.is_visible("Replace your list with list.csv?")
  tab.click("Keep my list")
  expect mail_merge_lines(tab) == small_download

  load(tab, other_file)
  tab.click("Replace my list")
  expect mail_merge_lines(tab)[1..] == ["Flo Marsh,50,75,150,1450.00,1500.00,F6,"]
  tab.click("Undo")
  expect mail_merge_lines(tab) == small_download
}

fn ignored(tab: BrowserTab) -> List<Text> { tab.texts(css(".ignored li")) }

test "ignored columns are named with the list, after a reload and after Undo" {
  set_time_limit(120s)
  tab = open_list(misheaded_file)
  for _ in 0..2 {
    expect ignored(tab) == ["“Monthly pledge”", "“Payments remaining”"]
    expect tab.is_visible("These columns were ignored. Nothing in them counts toward the limit.")
    expect suggested(tab) == ["$500 $750 $1,000"]
    tab.reload()
  }

  load(tab, misheaded_file.replace("Monthly pledge", "Monthly").replace("remaining", "left"))
  tab.click("Replace my list")
  expect tab.count(css(".ignored")) == 0 and books(tab).ends_with("Pledged $1,000")
  expect suggested(tab) == ["No letter"]
  tab.click("Undo")
  expect ignored(tab) == ["“Monthly pledge”", "“Payments remaining”"]
  expect suggested(tab) == ["$500 $750 $1,000"]
}

test "a column with no heading is named if it holds anything, for as long as its list lasts" {
  tab = open_list("ID,Name,,Date,Amount,Notes,\nA1,Al Bo,x,2026-12-01,500,,")
  expect ignored(tab) == ["column 3", "“Notes”"]
  load(tab, misheaded_file.replace("500", "lots"))
  expect listed(tab).size == 1 and ignored(tab) == ["column 3", "“Notes”"]
  load(tab, misheaded_file)
  tab.click("Keep my list")
  enter(tab, "Mailing date", "2027-02-02")
  expect ignored(tab) == ["column 3", "“Notes”"]
  tab.click("New supporters")
  tab.click("Replace my list")
  expect tab.count(css(".ignored")) == 0
}

test "one ignored column is told of in the singular, and two shared names in the plural" {
  tab = open_list("ID,Name,Date,Amount,Notes\n1,Al Bo,,,x\n2,Al Bo,,,\n3,Cy Dole,,,\n4,Cy Dole,,,")
  expect tab.is_visible("This column was ignored. Nothing in it counts toward the limit.")
  expect ignored(tab) == ["“Notes”"]
  expect tab.has_text(css(".shared p"), "Different IDs share these names.")
  expect tab.texts(css(".shared li")) == ["Al Bo: 1, 2", "Cy Dole: 3, 4"]
}

// Noon UTC on 1999-06-01.
const last_century = 928_238_400_000

test "a device whose date is in 1999 loads nothing, and says why"
    with Clock = FakeClock { ms: last_century } {
  tab = open_list(refunded_file)
  expect tab.is_visible("This device's date isn't from 2000 to 2099, so nothing was changed.")
  expect tab.texts(css(".summary small"))[0] == "of 240" and books(tab) == ""
}

test "the largest file is loaded and saved, and one more gift is too many" {
  set_time_limit(240s)
  tab = open_list(long_file(20_000, ids: 5000))
  letters = List.filled_by(5000, at => "Supporter {at},25,35,75,1400.00,1500.00,S{at},")
  expect mail_merge_lines(tab)[1..] == letters
  tab.reload()
  load(tab, long_file(20_001, ids: 5000))
  expect listed(tab)
    == ["Row 20002: The file is too large. It may have up to 20,000 rows below its headings."]
  expect books(tab) == "Supporters 5,000, Gifts 20,000, Given $500,000, Refunded $0, Pledged $0"
  expect mail_merge_lines(tab)[1..] == letters
}
