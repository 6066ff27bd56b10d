import test_tabs { BrowserTab, css, open_tab }

with test_tabs

// Which rows the list says that it's showing.
fn showing(tab: BrowserTab) -> Text { tab.texts(css(".table-footer > :first-child"))[0] }

test "picking or clearing a range shows the first page" {
  tab = open_tab("/")
  tab.click("Page 3")
  tab.click(css(".band:nth-child(4)"))
  expect showing(tab) == "1–25 of 124"
  tab.click("Page 2")
  expect showing(tab) == "26–50 of 124"
  tab.click("Show every range, and not just $51–100")
  expect showing(tab) == "1–25 of 240"
}
