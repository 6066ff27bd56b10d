import json
import test_tabs { becomes_true, css, open_tab }
import ./office {
  at_first, enter, load, mail_merge_lines, open_list, open_office, show_record, small_campaign,
  suggested,
}
import ./rules/clause { Clause }
import ./rules/files { small_file, spoiled_file }

with test_tabs

test "a first visit has supporters and amounts to look at" {
  tab = open_tab("/")
  expect tab.value("Contribution limit") == "1500.00"
  expect tab.count(css(".supporters .amount")) > 20
}

test "every letter on the first screen has three amounts" {
  tab = open_tab("/")
  expect tab.texts(css(".summary dd")) == ["205 of 240", "19", "8", "27", "$16,885 to $41,370"]
  lines = mail_merge_lines(tab)[1..]
  expect lines.size == 205 and lines.all(line => not line.contains(",,"))
  tab.type("Find a supporter", "Gus Lindqvist")
  expect becomes_true(2s, () => suggested(tab) == ["$350 $500 $750"])
}

test "the table shows each supporter's gifts, pledges, room and amounts" {
  tab = open_office()
  expect tab.texts(css(".supporters tbody td")).chunks(6).map(cells => cells.join(" | ")) == [
    "Maya Okafor | $460.50 | $120 | $419.50 | $150 $250 $350 | Trimmed to fit",
    "Noor Haddad | $0 | $0 | $1,000 | $10 $15 $20 | All three fit",
    "Olga Park | $60 | $0 | $940 | $25 $50 $100 | All three fit",
    "Pat Dunne | $0 | $1,100 | −$100 | No letter | Nothing fits",
    "Quinn Ito | $40 | $0 | $960 | No letter | Skipped",
    "Ravi Gill | $880 | $0 | $120 | $50 $75 $100 | Trimmed to fit",
  ]
}

test "a lower limit takes amounts away, and is still there after a reload" {
  tab = open_office()
  enter(tab, "Contribution limit", "830.49")
  expect suggested(tab)[0] == "$100 $150 $200" and suggested(tab)[5] == "No letter"
  enter(tab, "Contribution limit", "830.50")
  tab.reload()
  expect suggested(tab)[0] == "$150 $200 $250"
}

test "a limit may have a comma" {
  tab = open_office()
  enter(tab, "Contribution limit", "2,100")
  expect suggested(tab)[5] == "$350 $750 $1,000"
}

test "a limit that isn't an amount changes nothing" {
  tab = open_office()
  for typed in ["", "lots", "0", "-5", "12.3456", "1000001"] {
    enter(tab, "Contribution limit", typed)
    tab.press("tab")
    expect suggested(tab) == at_first
    expect tab.value("Contribution limit") == typed
  }

  tab.reload()
  expect tab.value("Contribution limit") == "1000.00"
}

test "the page, its table and a sheet fit a phone and a small laptop" {
  set_time_limit(120s)
  tab = open_office()
  for width in [360, 800, 1180] {
    tab.resize(width, 800)
    expect not tab.overflows_horizontally(css("html"))
    expect tab.bounding_box(css(".supporters table")).width
      < tab.bounding_box(css(".supporters")).width - 30.0
    show_record(tab, "Maya Okafor")
    expect not tab.overflows_horizontally(css("dialog"))
    tab.click("Close")
  }
}

test "a loaded list, its problems and a sheet fit a phone and a small laptop" {
  set_time_limit(120s)
  tab = open_list(small_file.replace("B2", "5f0c1e9a7b3d4c28a6e1d90b44c7f213"))
  load(tab, spoiled_file)
  tab.click("What the file needs")
  for width in [360, 800, 1180] {
    tab.resize(width, 800)
    expect not tab.overflows_horizontally(css("html"))
    expect tab.bounding_box(css(".supporters table")).width
      < tab.bounding_box(css(".supporters")).width - 30.0
    show_record(tab, "Ben Cho")
    expect not tab.overflows_horizontally(css("dialog"))
    expect tab.bounding_box("Date").width >= 128.0
    tab.click("Close")
  }
}

test "the table is sorted, searched and filtered" {
  set_time_limit(120s)
  tab = open_office()
  tab.click("Room left")
  expect tab.texts(css(".row-link"))
    == ["Pat Dunne", "Ravi Gill", "Maya Okafor", "Olga Park", "Quinn Ito", "Noor Haddad"]
  tab.click("Filter by Outcome")
  tab.click("Trimmed to fit")
  tab.press("escape")
  expect tab.texts(css(".row-link")) == ["Ravi Gill", "Maya Okafor"]
  tab.type("Find a supporter", "oka")
  expect becomes_true(2s, () => suggested(tab) == [at_first[0]])
}

test "clicking and typing at random never breaks the page" {
  set_time_limit(180s)
  open_office().run_random_steps(80)
}

test "clicking and typing at random never breaks a loaded list" {
  set_time_limit(180s)
  open_list().run_random_steps(80)
}

test "the suggested amounts sort by the largest, and those with no letter go last" {
  tab = open_office()
  tab.click("Suggested")
  expect suggested(tab)
    == ["$10 $15 $20", "$25 $50 $100", "$50 $75 $100", "$150 $250 $350", "No letter", "No letter"]
}

test "a double click on any Remove button does what one click does" {
  set_time_limit(180s)
  for (button, is_in_sheet) in [
    ("Remove clause 1", false),
    ("Remove clause 2", false),
    ("Remove: $10", false),
    ("Remove pledge 1", true),
    ("Remove gift 1", true),
    ("Remove gift 3", true),
  ] {
    tab = open_office()
    if is_in_sheet { show_record(tab, "Maya Okafor") }

    tab.click(button)
    after_one = tab.stored(:local, "campaign")
    undo = if is_in_sheet { css("dialog [aria-label=Undo]") } else { "Undo" }
    tab.click(undo)
    expect tab.stored(:local, "campaign") != after_one
    tab.double_click(button)
    expect tab.stored(:local, "campaign") == after_one
    tab.close()
  }
}

test "an entry and the press that leaves its field both count, by mouse or by finger" {
  set_time_limit(120s)
  tab = open_office()
  tab.type("Days in clause 1", "6")
  tab.click("Use clause 1")
  tab.type("First percent in clause 3", "60")
  tab.tap("Use clause 3")
  show_record(tab, "Maya Okafor")
  tab.type("Refund of gift 1", "0")
  tab.tap("Remove pledge 1")

  var both = small_campaign()
  both.plan.clauses[0] = Clause { id: 0, action: :skip, audience: :recent(6), is_on: false }
  both.plan.clauses[2] = Clause { id: 2, action: :spread([60, 100, 200]), is_on: false }
  both.supporters[0].gifts[0].refunded = 0
  _ = both.supporters[0].pledges.remove(0)
  expect tab.stored(:local, "campaign") == json.encode(both)
}
