import test_tabs { css, open_tab }
import ./office { at_first, enter, open_office, suggested }

with test_tabs

test "Undo and Redo go a change at a time, by button or by key" {
  set_time_limit(120s)
  tab = open_office()
  expect tab.is_disabled("Undo") and tab.is_disabled("Redo")
  enter(tab, "Contribution limit", "900.50")
  tab.click("Presets")
  tab.click("Blank page")
  tab.click("Undo")
  expect tab.count(css(".clause")) == 4 and tab.value("Contribution limit") == "900.50"
  tab.press("ctrl+z")
  expect suggested(tab) == at_first and tab.is_disabled("Undo")
  tab.press("ctrl+shift+z")
  expect tab.value("Contribution limit") == "900.50"
  tab.click("Redo")
  tab.reload()
  expect tab.count(css(".clause")) == 0
}

test "a change that changes nothing isn't a step" {
  tab = open_office()
  enter(tab, "Contribution limit", "1,000")
  expect tab.is_disabled("Undo")
}

test "two tabs keep each other's changes, and Undo can't erase the other's" {
  first = open_office()
  second = open_tab("/")
  enter(first, "Contribution limit", "900.50")
  second.click("Remove clause 1")
  for tab in [first, second] {
    expect tab.count(css(".clause")) == 3 and tab.value("Contribution limit") == "900.50"
  }

  expect first.is_disabled("Undo")
}

test "saved work that breaks a rule isn't used, and the page says so" {
  tab = open_office()
  expect tab.count(css(".alert")) == 0
  text = tab.stored(:local, "campaign") else panic("it was just stored")
  tab.store(:local, "campaign", text.replace(`"refunded":200.00`, `"refunded":9000.00`))
  tab.reload()
  expect tab.has_text(css(".alert"), "couldn't be read")
  expect tab.value("Contribution limit") == "1500.00"
}

test "a double click on any Remove button does what one click does" {
  set_time_limit(180s)
  for (button, is_in_sheet) in [
    ("Remove clause 1", false),
    ("Remove clause 2", false),
    ("Remove: $10", false),
    ("Remove pledge 1", true),
    ("Remove gift 1", true),
    ("Remove gift 3", true),
  ] {
    tab = open_office()
    if is_in_sheet {
      tab.click("Maya Okafor")
      tab.click("Gifts and pledges")
    }

    tab.click(button)
    after_one = tab.stored(:local, "campaign")
    undo = if is_in_sheet { css("dialog [aria-label=Undo]") } else { "Undo" }
    tab.click(undo)
    expect tab.stored(:local, "campaign") != after_one
    tab.double_click(button)
    expect tab.stored(:local, "campaign") == after_one
    tab.close()
  }
}

test "the keys undo and redo a change wherever it was made" {
  set_time_limit(120s)
  for (button, is_in_sheet) in [
    ("Use clause 1", false),
    ("Remove clause 2", false),
    ("New supporters", false),
    ("Remove gift 1", true),
    ("Remove pledge 1", true),
  ] {
    tab = open_office()
    if is_in_sheet {
      tab.click("Maya Okafor")
      tab.click("Gifts and pledges")
    }

    before = tab.stored(:local, "campaign")
    tab.click(button)
    after = tab.stored(:local, "campaign")
    tab.press("ctrl+z")
    expect after != before and tab.stored(:local, "campaign") == before
    tab.press("ctrl+shift+z")
    expect tab.stored(:local, "campaign") == after
    tab.close()
  }
}
