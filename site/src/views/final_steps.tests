import test_tabs { css }
import ../office { at_first, enter, open_office, suggested }

with test_tabs

test "each fallback does what it says" {
  tab = open_office()
  tab.type("When an amount doesn't fit", "Offer all the room, then friendly figures")
  expect suggested(tab)[0] == "$150 $250 $419" and suggested(tab)[5] == "$75 $100 $120"
  tab.type("When an amount doesn't fit", "Just leave it out")
  expect suggested(tab)[0] == "$150 $250" and suggested(tab)[5] == "No letter"
  tab.type("When an amount doesn't fit", "Fill the card with friendly figures")
  expect suggested(tab) == at_first
}

test "the smallest amount fills a card, as the page says" {
  tab = open_office()
  expect tab.has_text(css(".figures"), "The smallest amount counts only for filling a card.")
  enter(tab, "Smallest amount to ask for, in dollars", "110")
  expect suggested(tab)[5] == "$110"
}

test "a tie does what the page says" {
  tab = open_office()
  expect tab.has_text(
    css("[aria-label='Always last']"),
    "the next friendly figure or to double the amount before it, whichever is less",
  )
  tab.click("Use clause 2")
  enter(tab, "Smallest amount to ask for, in dollars", "2")
  expect suggested(tab)[1] == "$2 $4 $5"
}

test "the smallest amount lifts some letters, and stops one that has less room" {
  tab = open_office()
  enter(tab, "Smallest amount to ask for, in dollars", "121")
  expect suggested(tab)[2] == "$121 $150 $200" and suggested(tab)[5] == "No letter"
}
