import test_tabs { css }
import ../office { at_first, books, mail_merge_lines, open_list, open_office, suggested }

with test_tabs

test "new supporters keep the plan, and can be undone" {
  tab = open_office()
  tab.click("New supporters")
  expect tab.texts(css(".summary small"))[0] == "of 240" and tab.count(css(".clause")) == 4
  tab.click("Undo")
  expect suggested(tab) == at_first
}

test "New supporters asks first, and Undo brings back the list" {
  tab = open_list()
  before = tab.stored(:local, "campaign")
  tab.click("New supporters")
  tab.press("escape")
  tab.click("New supporters")
  tab.click("Keep my list")
  expect tab.stored(:local, "campaign") == before

  tab.click("New supporters")
  tab.click("Replace my list")
  expect tab.texts(css(".summary small"))[0] == "of 240" and books(tab) == ""
  expect mail_merge_lines(tab).all(line => line.split(',').list().size == 6)
  tab.click("Undo")
  expect tab.stored(:local, "campaign") == before
}
