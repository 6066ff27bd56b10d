import test_tabs { BrowserTab, css }
import ../office { enter, open_office }

with test_tabs

fn open_sheet(name: Str) -> BrowserTab {
  tab = open_office()
  tab.click(name)
  tab
}

test "the sheet has the reply card and each step that led to it" {
  tab = open_sheet("Maya Okafor")
  expect tab.texts(css(".reply-card li")) == ["$150", "$250", "$350"]
  expect tab.texts(css(".steps li")) == [
    "Begin at the smallest amount $10 · $10 · $10",
    "Skip this mailing, for givers in the last 30 days That isn't them.",
    "Start from their largest gift, for everyone $300 · $300 · $300",
    "Spread to 50%, 100% and 200%, for everyone $150 · $300 · $600",
    "Round down to a friendly figure, for everyone $150 · $250 · $500",
    "Make them distinct and rising, from $10 up $150 · $250 · $500",
    "Keep within the limit $500 doesn't fit in the $419.50 that's left, so $350 is offered instead. $150 · $250 · $350",
  ]
}

test "the room is worked out in figures and drawn to scale" {
  tab = open_sheet("Maya Okafor")
  expect tab.texts(css(".ledger dd")) == ["$1,000", "$1,560.50", "$1,100", "$120", "$419.50"]
  parts = [".kept", ".pledged", ".asked", "i"]
  expect parts.map(part => tab.attribute(css(".room-bar {part}"), "style") else "")
    == ["width: 46.1%;", "width: 12%;", "width: 35%;", "left: 100%;"]
}

test "someone who's pledged past the limit has no reply card" {
  tab = open_sheet("Pat Dunne")
  expect tab.count(css(".reply-card")) == 0
  expect tab.texts(css(".steps small"))[2] == "They have no gift to start from."
  expect tab.texts(css(".steps small")).last()
    == "Gifts and pledges are already $100 past it. $10, $15 and $20 don't fit."
  expect tab.attribute(css(".room-bar i"), "style") == "left: 90.9%;"
}

test "the working stops at a skip, and another sheet can be opened after it" {
  tab = open_sheet("Quinn Ito")
  expect tab.count(css(".steps li")) == 2 and tab.is_visible("They get no letter this time.")
  tab.press("escape")
  tab.click("Olga Park")
  expect tab.is_visible("All three fit in the $940 that's left.")
  tab.click("Close")
  tab.click("Ravi Gill")
  expect tab.is_visible(
    "$350, $750 and $1,500 don't fit in the $120 that's left, so $50, $75 and $100 are offered instead."
  )
}

test "the working says why nothing took a lost amount's place" {
  tab = open_office()
  enter(tab, "Contribution limit", "120")
  enter(tab, "Smallest amount to ask for, in dollars", "50")
  tab.click("Olga Park")
  expect tab.is_visible(
    "$75 and $100 don't fit in the $60 that's left. No other friendly figure fits, from the smallest amount of $50 up."
  )
  tab.click("Close")
  tab.type("When an amount doesn't fit", "Just leave it out")
  tab.click("Olga Park")
  expect tab.is_visible(
    "$75 and $100 don't fit in the $60 that's left. You chose to just leave out what doesn't fit."
  )
}
