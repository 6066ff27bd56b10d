import test_tabs { css }
import ../office { at_first, enter, open_office, suggested }

with test_tabs

test "each clause says how many supporters it applied to" {
  tab = open_office()
  expect tab.texts(css(".reach"))
    == ["Applies to 1", "Applies to 3", "Applies to 5", "Applies to 5"]
  enter(tab, "Days in clause 1", "6")
  expect tab.texts(css(".reach"))[0] == "Applies to nobody"
  expect suggested(tab)[4] == "$20 $35 $75"
}

test "a clause's fields change the amounts" {
  tab = open_office()
  tab.type("Gift in clause 2", "latest gift")
  expect suggested(tab)[0] == "$25 $50 $100"
  tab.type("Rounding in clause 4", "up to a")
  expect suggested(tab)[0] == "$35 $75 $150"
  enter(tab, "Second percent in clause 3", "400")
  expect suggested(tab)[0] == "$35 $150 $250"
}

test "a clause can be for another audience" {
  tab = open_office()
  tab.type("Who clause 1 is for", "large givers")
  expect suggested(tab)[0] == "No letter" and suggested(tab)[5] == "No letter"
  enter(tab, "Least gift in clause 1", "301")
  expect suggested(tab)[0] == at_first[0] and suggested(tab)[5] == "No letter"
  tab.type("Who clause 1 is for", "lapsed givers")
  expect suggested(tab)[2] == "No letter"
  enter(tab, "Days in clause 1", "300")
  expect suggested(tab)[2] == at_first[2]
}

test "each group in the menu picks out its own supporters" {
  tab = open_office()
  for (group, skipped) in [
    ("those yet to give", "Noor Haddad, Pat Dunne"),
    ("one-time givers", "Olga Park, Quinn Ito, Ravi Gill"),
    ("repeat givers", "Maya Okafor"),
    ("those with a pledge", "Maya Okafor, Pat Dunne"),
    ("recent givers", "Quinn Ito"),
  ] {
    tab.type("Who clause 1 is for", group)
    rows = tab.texts(css(".supporters tbody td"))
    expect rows.chunks(6).filter(row => row[5] == "Skipped").map(row => row[0]).join(", ")
      == skipped
  }
}

test "a percentage that's out of range changes nothing" {
  tab = open_office()
  for typed in ["0", "1001", "1.5", ""] {
    enter(tab, "First percent in clause 3", typed)
    tab.press("tab")
    expect suggested(tab) == at_first and tab.value("First percent in clause 3") == typed
  }

  tab.reload()
  expect tab.value("First percent in clause 3") == "50"
}

test "a clause is added, switched off and removed" {
  set_time_limit(120s)
  tab = open_office()
  tab.click("Add a clause")
  tab.click("Scale up or down")
  expect tab.is_focused("Clause 3")
  enter(tab, "Percent in clause 3", "200")
  expect suggested(tab)[2] == "$50 $100 $200"
  tab.click("Use clause 3")
  expect suggested(tab) == at_first and tab.is_visible("Switched off")
  tab.click("Use clause 3")
  tab.click("Remove clause 3")
  expect suggested(tab) == at_first and tab.count(css(".clause")) == 4
}

test "those yet to give can start at a set amount" {
  set_time_limit(120s)
  tab = open_office()
  tab.click("Add a clause")
  tab.click("Start at a set amount")
  enter(tab, "Dollars in clause 3", "40")
  expect suggested(tab)[..3] == [at_first[0], "$20 $35 $75", at_first[2]]
}

test "moving the rounding above the spread changes the answer" {
  set_time_limit(120s)
  tab = open_office()
  tab.press_in("Move Round down to a friendly figure, for everyone", "space")
  tab.press("up")
  tab.press("space")
  expect suggested(tab)[0] == "$125 $250 $350"
}

test "a preset replaces the clauses, and leaves the limit" {
  set_time_limit(120s)
  tab = open_office()
  tab.click("Presets")
  tab.click("Blank page")
  expect tab.has_text(css(".clauses"), "With no clauses")
  expect suggested(tab)[0] == "$10 $15 $20" and tab.value("Contribution limit") == "1000.00"
}
