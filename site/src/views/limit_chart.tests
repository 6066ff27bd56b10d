import test_tabs { BrowserTab, css }
import ../office { enter, open_office }

with test_tabs

fn heights(tab: BrowserTab, part: Str) -> Text {
  styles = List.filled_by(
    6,
    at => tab.attribute(css(".tower:nth-child({at + 1}) .{part}"), "style") else "",
  )
  styles.join("").replace("height: ", "")
}

// The columns are Noor, Quinn, Olga, Maya, Ravi and Pat.
test "each column stacks gifts, pledges and the largest suggestion" {
  tab = open_office()
  enter(tab, "Contribution limit", "2000")
  tab.click("Against the limit")
  expect heights(tab, "kept") == "0%;2%;3%;23%;44%;0%;"
  expect heights(tab, "pledged") == "0%;0%;0%;6%;0%;55%;"
  expect heights(tab, "asked") == "1%;0%;5%;25%;50%;1%;"
  expect tab.attribute(css(".limit-line"), "style") == "bottom: 100%;"
}

test "the line is below a supporter who's past the limit, and their column opens their working" {
  tab = open_office()
  tab.click("Against the limit")
  expect tab.texts(css(".limit-line")) == ["$1,000 limit"]
  expect tab.attribute(css(".limit-line"), "style") == "bottom: 90.9%;"
  expect tab.attribute(css(".tower:nth-child(6)"), "data-tip") == "Pat Dunne: −$100 of room"
  tab.click(css(".tower:nth-child(6)"))
  expect tab.texts(css("dialog h2")) == ["Pat Dunne"]
}
