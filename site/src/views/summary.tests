import test_tabs { css }
import ../office { enter, open_office }

with test_tabs

test "the summary counts the letters and adds up their amounts" {
  tab = open_office()
  expect tab.texts(css(".summary dd")) == ["4 of 6", "2", "1", "1", "$235 to $570"]
  enter(tab, "Contribution limit", "500")
  expect tab.texts(css(".summary dd")) == ["2 of 6", "0", "3", "1", "$35 to $120"]
}
