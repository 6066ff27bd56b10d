import test_tabs
import ../office { enter, open_office, suggested }

with test_tabs

test "each fallback does what it says" {
  tab = open_office()
  tab.type("When an amount doesn't fit", "Offer all the room that's left")
  expect suggested(tab)[0] == "$150 $250 $419" and suggested(tab)[5] == "$120"
  tab.type("When an amount doesn't fit", "Just leave it out")
  expect suggested(tab)[0] == "$150 $250" and suggested(tab)[5] == "No letter"
}

test "the smallest amount lifts some letters, and stops one that has less room" {
  tab = open_office()
  enter(tab, "Smallest amount to ask for, in dollars", "121")
  expect suggested(tab)[2] == "$121 $150 $200" and suggested(tab)[5] == "No letter"
}
