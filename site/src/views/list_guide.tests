import test_tabs { BrowserTab, css, open_tab, wait }
import ../office { enter, load, mail_merge_lines, show_record }
import ../rules/list_row { Column }

with test_tabs

test "the page explains each column, and its example file loads" {
  tab = open_tab("/")
  tab.click("What the file needs")
  for column in Column.all { expect tab.has_text(css(".my-list dt"), column.heading) }
  tab.click("Download an example file")
  load(tab, tab.downloads()[0].body)
  expect tab.texts(css(".books dd")) == ["4", "3", "$1,275", "$400", "$350"]
}

fn open_example() -> BrowserTab {
  tab = open_tab("/")
  tab.click("What the file needs")
  tab.click("Download an example file")
  load(tab, tab.downloads()[0].body)
  enter(tab, "Mailing date", "2027-02-01")
  tab
}

// This is README.md's worked example.
test "the example file gives the same letters, whatever day it's loaded on" {
  for _ in 0..3 {
    tab = open_example()
    expect mail_merge_lines(tab) == [
      "Name,Amount 1,Amount 2,Amount 3,Room left,Limit,ID,Address",
      `Maya Okafor,250,350,500,650.00,1500.00,A101,"12 Hill St, Apt 3"`,
      "Luis Moreno,25,35,75,1325.00,1500.00,A102,80 Canal Rd",
      "June Park,25,35,75,1300.00,1500.00,A103,7 Mill Lane",
      "Sam Whitlock,25,35,75,1500.00,1500.00,A104,41 Bay Ave",
    ]
    tab.store(:local, "campaign", none)
    tab.close()
    wait(24h * 400)
  }
}

test "in the example file, someone who has only pledged is yet to give, and hasn't lapsed" {
  tab = open_example()
  tab.click("June Park")
  expect tab.texts(css(".steps li"))[3..5] == [
    "Start at $25, for those yet to give $25 · $25 · $25",
    "Scale all three to 75%, for givers quiet over 180 days That isn't them.",
  ]
  tab.click("Close")
  show_record(tab, "June Park")
  expect tab.texts(css(".bases dd")) == ["None", "None", "None"]
}
