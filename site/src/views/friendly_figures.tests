import test_tabs { BrowserTab, css }
import ../office { at_first, enter, open_behind, open_office, small_campaign, suggested }

with test_tabs

fn chips(tab: BrowserTab) -> List<Text> {
  tab.texts(css(".figures .chip")).map(text => Text(text.replace("×", "").trim()))
}

test "friendly figures are added once each, in order, and removed" {
  set_time_limit(120s)
  tab = open_office()
  enter(tab, "Add a friendly figure", "27")
  enter(tab, "Add a friendly figure", "$27")
  expect chips(tab)[4..7] == ["$25", "$27", "$35"]
  expect suggested(tab)[2] == "$27 $50 $100"
  tab.click("Remove: $50")
  expect suggested(tab)[2] == "$27 $35 $100"
}

test "a figure with a comma is one figure" {
  set_time_limit(120s)
  tab = open_office()
  enter(tab, "Add a friendly figure", "1,300")
  expect chips(tab).size == 15 and chips(tab)[14] == "$1,300"
}

test "a figure that isn't whole dollars is refused" {
  set_time_limit(120s)
  tab = open_office()
  for typed in ["12.50", "12,50", "0", "plenty"] {
    tab.type("Add a friendly figure", typed)
    expect tab.is_visible("Type a new figure in whole dollars.")
    tab.press("enter")
    expect chips(tab).size == 14 and suggested(tab) == at_first
  }
}

test "adding a figure keeps one that this tab missed" {
  set_time_limit(120s)
  var newer = small_campaign()
  newer.plan.figures.listed.insert(1, 7)
  tab = open_behind(newer)
  enter(tab, "Add a friendly figure", "8")
  expect chips(tab)[..4] == ["$5", "$7", "$8", "$10"]
}
