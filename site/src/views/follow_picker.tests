import test_tabs { css }
import ../office { enter, open_list, open_office }

with test_tabs

test "each clause shows what it leaves for the supporter who's followed" {
  set_time_limit(120s)
  tab = open_office()
  expect tab.texts(css(".trace"))
    == ["Not for Maya", "$300 · $300 · $300", "$150 · $300 · $600", "$150 · $250 · $500"]
  expect tab.texts(css(".following .amounts")) == ["$150 $250 $350"]

  enter(tab, "Follow someone else", "noor")
  expect tab.texts(css(".trace"))
    == ["Not for Noor", "Noor has no gift", "$5 · $10 · $20", "$5 · $10 · $20"]
  expect tab.texts(css(".following .amounts")) == ["$10 $15 $20"]
  tab.click("Open the working for Noor Haddad")
  expect tab.texts(css("dialog h2")) == ["Noor Haddad"]
}

test "whoever was last opened is followed" {
  tab = open_office()
  tab.click("Quinn Ito")
  tab.click("Close")
  expect tab.texts(css(".trace")) == ["Skips Quinn"]
}

test "of two people with one name, either can be followed by their ID" {
  tab = open_list()
  enter(tab, "Follow someone else", "e5")
  tab.click("Open the working for Ana Ruiz")
  expect tab.texts(css("dialog .code")) == ["ID E5"]
}
