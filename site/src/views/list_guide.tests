import test_tabs { css, open_tab }
import ../office { load }
import ../rules/list_row { Column }

with test_tabs

test "the page explains each column, and its example file loads" {
  tab = open_tab("/")
  tab.click("What the file needs")
  for column in Column.all { expect tab.has_text(css(".my-list dt"), column.heading) }
  tab.click("Download an example file")
  load(tab, tab.downloads()[0].body)
  expect tab.texts(css(".books dd")) == ["4", "3", "$1,275", "$400", "$350"]
}
