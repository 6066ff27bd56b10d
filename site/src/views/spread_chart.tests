import test_tabs { css }
import ../office { at_first, enter, open_office, suggested }

with test_tabs

test "each band counts the first, second and third amounts in it" {
  tab = open_office()
  labels = List.filled_by(8, at => tab.name_of(css(".band:nth-child({at + 1})")))
  expect labels == [
    "$1–15: 1 first, 1 second, 0 third",
    "$16–25: 1 first, 0 second, 1 third",
    "$26–50: 1 first, 1 second, 0 third",
    "$51–100: 0 first, 1 second, 2 third",
    "$101–250: 1 first, 1 second, 0 third",
    "$251–500: 0 first, 0 second, 1 third",
    "$501–1,000: 0 first, 0 second, 0 third",
    "Over $1,000: 0 first, 0 second, 0 third",
  ]
}

// Three letters have $10, $15 and $20, and Ravi's has only $10.
test "the bars are drawn to scale" {
  tab = open_office()
  tab.click("Use clause 2")
  enter(tab, "Contribution limit", "892")
  expect tab.texts(css(".bar small")) == ["4", "3", "3"]
  expect [0, 1, 2].map(
    rung => tab.attribute(css(".band:first-child .rung-{rung}"), "style") else ""
  ) == ["height: 100%;", "height: 75%;", "height: 0%;"]
}

test "picking a band lists its supporters, until it's picked again or cleared" {
  tab = open_office()
  band = css(".band:nth-child(4)")
  tab.click(band)
  expect suggested(tab) == ["$25 $50 $100", "$50 $75 $100"]
  tab.click(band)
  expect suggested(tab) == at_first
  tab.click(css(".band:last-child"))
  expect tab.is_visible("Nobody is asked for an amount in this range.")
  tab.click("Show every range, and not just Over $1,000")
  expect suggested(tab) == at_first
}

test "the last band has no top" {
  tab = open_office()
  enter(tab, "Contribution limit", "5000")
  expect tab.name_of(css(".band:last-child")) == "Over $1,000: 0 first, 0 second, 1 third"
  tab.click(css(".band:last-child"))
  expect suggested(tab) == ["$350 $750 $1,500"]
}

test "the chart says so when nobody gets a letter" {
  tab = open_office()
  enter(tab, "Contribution limit", "0.01")
  expect tab.is_visible("Nobody gets a letter. Raise the limit, or skip fewer people.")
}

test "the click that leaves a limit with no letters under it still lands" {
  set_time_limit(120s)
  tab = open_office()
  before = tab.bounding_box(css(".chart")).height
  tab.type("Contribution limit", "7")
  tab.click("Room left")
  expect tab.texts(css(".row-link"))[0] == "Pat Dunne" and tab.count(css(".band")) == 0
  expect tab.bounding_box(css(".chart")).height == before
}
