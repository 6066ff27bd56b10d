import test_tabs
import ../office { at_first, chips, enter, open_office, suggested }

with test_tabs

test "friendly figures are added once each, in order, and removed" {
  set_time_limit(120s)
  tab = open_office()
  enter(tab, "Add a friendly figure", "27")
  enter(tab, "Add a friendly figure", "$27")
  expect chips(tab)[4..7] == ["$25", "$27", "$35"]
  expect suggested(tab)[2] == "$27 $50 $100"
  tab.click("Remove: $50")
  expect suggested(tab)[2] == "$27 $35 $100"
}

test "a figure with a comma is one figure" {
  set_time_limit(120s)
  tab = open_office()
  enter(tab, "Add a friendly figure", "1,300")
  expect chips(tab).size == 15 and chips(tab)[14] == "$1,300"
}

test "a figure that isn't whole dollars is refused" {
  set_time_limit(120s)
  tab = open_office()
  for typed in ["12.50", "12,50", "0", "plenty"] {
    tab.type("Add a friendly figure", typed)
    expect tab.is_visible("Type a new figure in whole dollars.")
    tab.press("enter")
    expect chips(tab).size == 14 and suggested(tab) == at_first
  }
}
