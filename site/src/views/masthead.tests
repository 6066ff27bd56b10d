import test_tabs { css }
import ../office { at_first, enter, open_office, suggested }

with test_tabs

test "the download has every letter, however the table is narrowed" {
  tab = open_office()
  tab.click(css(".band:first-child"))
  tab.click("Download for mail merge")
  expect tab.downloads()[0].body.starts_with("\u{feff}")
  expect tab.downloads()[0].text().lines() == [
    "Name,Amount 1,Amount 2,Amount 3,Room left,Limit",
    "Maya Okafor,150,250,350,419.50,1000.00",
    "Noor Haddad,10,15,20,1000.00,1000.00",
    "Olga Park,25,50,100,940.00,1000.00",
    "Ravi Gill,100,,,120.00,1000.00",
  ]
}

test "a limit that's typed but not entered still counts in the download" {
  tab = open_office()
  tab.type("Contribution limit", "15")
  tab.click("Download for mail merge")
  expect tab.downloads()[0].text().lines()[1..] == ["Noor Haddad,10,15,,15.00,15.00"]
  expect tab.is_visible("The file has 1 letter, under a limit of $15.")
}

test "with no letters there's nothing to download" {
  tab = open_office()
  enter(tab, "Contribution limit", "9")
  expect tab.is_disabled("Download for mail merge")
}

test "new supporters keep the plan, and can be undone" {
  tab = open_office()
  tab.click("New supporters")
  expect tab.texts(css(".summary small"))[0] == "of 240" and tab.count(css(".clause")) == 4
  tab.click("Undo")
  expect suggested(tab) == at_first
}
