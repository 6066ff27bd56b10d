import test_tabs { BrowserTab, becomes_true, css, open_tab, wait }
import ../office { at_first, enter, open_list, open_office, suggested }

with test_tabs

test "the table shows each supporter's gifts, pledges, room and amounts" {
  tab = open_office()
  expect tab.texts(css(".supporters tbody td")).chunks(6).map(cells => cells.join(" | ")) == [
    "Maya Okafor | $460.50 | $120 | $419.50 | $150 $250 $350 | Trimmed to fit",
    "Noor Haddad | $0 | $0 | $1,000 | $10 $15 $20 | All three fit",
    "Olga Park | $60 | $0 | $940 | $25 $50 $100 | All three fit",
    "Pat Dunne | $0 | $1,100 | −$100 | No letter | Nothing fits",
    "Quinn Ito | $40 | $0 | $960 | No letter | Skipped",
    "Ravi Gill | $880 | $0 | $120 | $50 $75 $100 | Trimmed to fit",
  ]
}

test "the table is sorted, searched and filtered" {
  set_time_limit(120s)
  tab = open_office()
  tab.click("Room left")
  expect tab.texts(css(".row-link"))
    == ["Pat Dunne", "Ravi Gill", "Maya Okafor", "Olga Park", "Quinn Ito", "Noor Haddad"]
  tab.click("Filter by Outcome")
  tab.click("Trimmed to fit")
  tab.press("escape")
  expect tab.texts(css(".row-link")) == ["Ravi Gill", "Maya Okafor"]
  tab.type("Find a supporter", "oka")
  expect becomes_true(2s, () => suggested(tab) == [at_first[0]])
}

test "the suggested amounts sort by the largest, and those with no letter go last" {
  tab = open_office()
  tab.click("Suggested")
  expect suggested(tab)
    == ["$10 $15 $20", "$25 $50 $100", "$50 $75 $100", "$150 $250 $350", "No letter", "No letter"]
}

// Which rows the list says that it's showing.
fn showing(tab: BrowserTab) -> Text { tab.texts(css(".table-footer > :first-child"))[0] }

test "picking or clearing a range shows the first page" {
  tab = open_tab("/")
  tab.click("Page 3")
  tab.click(css(".band:nth-child(4)"))
  expect showing(tab) == "1–25 of 124"
  tab.click("Page 2")
  expect showing(tab) == "26–50 of 124"
  tab.click("Show every range, and not just $51–100")
  expect showing(tab) == "1–25 of 240"
}

// The supporters whom the page lists, in order.
fn names(tab: BrowserTab) -> List<Text> { tab.texts(css(".row-link")) }

// None of the list's own settings is left as it was at first.
fn open_arranged() -> BrowserTab {
  tab = open_tab("/")
  tab.click("Room left")
  tab.type("Rows per page", "10")
  tab.click("Filter by Outcome")
  tab.click("All three fit")
  tab.press("escape")
  tab.type("Find a supporter", "a")
  wait(1s)
  tab
}

// The second tab never turns a page, so it always has the start of the list.
test "however the list is narrowed or widened, it's shown from its start" {
  set_time_limit(120s)
  (paged, unpaged) = (open_arranged(), open_arranged())

  // These pick a range, change it, pick it again, and go through one that's empty.
  ranges = [4, 3, 3, 8, 5, 1].map(place => css(".band:nth-child({place})"))
  for target in ranges + [css(".supporters header > button", text: "$1–15")] {
    for _ in 0..2 {
      if paged.is_visible("Next page") and not paged.is_disabled("Next page") {
        paged.click("Next page")
      }
    }

    for tab in [paged, unpaged] { tab.click(target) }
    expect names(paged) == names(unpaged)
  }
}

test "a range keeps the list's order, search, filter and size of page" {
  set_time_limit(120s)
  tab = open_arranged()
  (rows, footer) = (names(tab), showing(tab))
  expect rows.size == 10
  tab.click("Page 3")
  for _ in 0..2 { tab.click(css(".band:nth-child(4)")) }
  expect names(tab) == rows and showing(tab) == footer
}

test "the list stays on its page while the rules change" {
  tab = open_tab("/")
  tab.click(css(".band:nth-child(4)"))
  tab.click("Page 2")
  enter(tab, "Contribution limit", "2000")
  expect showing(tab).starts_with("26–50 of ")
}

test "a loaded list shows each ID, can be searched by it, and isn't called made up" {
  tab = open_list()
  expect tab.texts(css(".supporters .code")) == ["ID 007", "ID B2", "ID C3", "ID D4", "ID E5"]
  expect not tab.screen().contains("made up") and not tab.screen().contains("made-up")
  for (typed, found) in [("B2", "Ben Cho"), ("007", "Ana Ruiz"), ("ruiz", "Ana Ruiz, Ana Ruiz")] {
    tab.type("Find a supporter", typed)
    wait(1s)
    expect names(tab).join(", ") == found
  }
}

test "made-up supporters have no ID, and are called made up" {
  tab = open_list()
  tab.click("Undo")
  expect tab.count(css(".supporters .code")) == 0 and showing(tab) == "1–25 of 240"
  expect tab.is_visible("They're all made up. Pick one to see the working.")
}
