import json
import test_tabs { becomes_true, css, open_tab }
import ./office {
  load, mail_merge_lines, open_list, open_office, show_record, small_campaign, suggested,
}
import ./rules/clause { Clause }
import ./rules/files { small_file, spoiled_file }

with test_tabs

test "a first visit has supporters and amounts to look at" {
  tab = open_tab("/")
  expect tab.value("Contribution limit") == "1500.00"
  expect tab.count(css(".supporters .amount")) > 20
}

test "every letter on the first screen has three amounts" {
  tab = open_tab("/")
  expect tab.texts(css(".summary dd")) == ["205 of 240", "19", "8", "27", "$16,885 to $41,370"]
  lines = mail_merge_lines(tab)[1..]
  expect lines.size == 205 and lines.all(line => not line.contains(",,"))
  tab.type("Find a supporter", "Gus Lindqvist")
  expect becomes_true(2s, () => suggested(tab) == ["$350 $500 $750"])
}

test "the page, its table and a sheet fit a phone and a small laptop" {
  set_time_limit(120s)
  tab = open_office()
  for width in [360, 800, 1180] {
    tab.resize(width, 800)
    expect not tab.overflows_horizontally(css("html"))
    expect tab.bounding_box(css(".supporters table")).width
      < tab.bounding_box(css(".supporters")).width - 30.0
    show_record(tab, "Maya Okafor")
    expect not tab.overflows_horizontally(css("dialog"))
    tab.click("Close")
  }
}

test "a loaded list, its problems and a sheet fit a phone and a small laptop" {
  set_time_limit(120s)
  tab = open_list(small_file.replace("B2", "5f0c1e9a7b3d4c28a6e1d90b44c7f213"))
  load(tab, spoiled_file)
  tab.click("What the file needs")
  for width in [360, 800, 1180] {
    tab.resize(width, 800)
    expect not tab.overflows_horizontally(css("html"))
    expect tab.bounding_box(css(".supporters table")).width
      < tab.bounding_box(css(".supporters")).width - 30.0
    show_record(tab, "Ben Cho")
    expect not tab.overflows_horizontally(css("dialog"))
    expect tab.bounding_box("Date").width >= 128.0
    tab.click("Close")
  }
}

test "clicking and typing at random never breaks the page" {
  set_time_limit(180s)
  open_office().run_random_steps(80)
}

test "clicking and typing at random never breaks a loaded list" {
  set_time_limit(180s)
  open_list().run_random_steps(80)
}

test "a double click on any Remove button does what one click does" {
  set_time_limit(180s)
  for (button, is_in_sheet) in [
    ("Remove clause 1", false),
    ("Remove clause 2", false),
    ("Remove: $10", false),
    ("Remove pledge 1", true),
    ("Remove gift 1", true),
    ("Remove gift 3", true),
  ] {
    tab = open_office()
    if is_in_sheet { show_record(tab, "Maya Okafor") }

    tab.click(button)
    after_one = tab.stored(:local, "campaign")
    undo = if is_in_sheet { css("dialog [aria-label=Undo]") } else { "Undo" }
    tab.click(undo)
    expect tab.stored(:local, "campaign") != after_one
    tab.double_click(button)
    expect tab.stored(:local, "campaign") == after_one
    tab.close()
  }
}

test "an entry and the press that leaves its field both count, by mouse or by finger" {
  set_time_limit(120s)
  tab = open_office()
  tab.type("Days in clause 1", "6")
  tab.click("Use clause 1")
  tab.type("First percent in clause 3", "60")
  tab.tap("Use clause 3")
  show_record(tab, "Maya Okafor")
  tab.type("Refund of gift 1", "0")
  tab.tap("Remove pledge 1")

  var both = small_campaign()
  both.plan.clauses[0] = Clause { id: 0, action: :skip, audience: :recent(6), is_on: false }
  both.plan.clauses[2] = Clause { id: 2, action: :spread([60, 100, 200]), is_on: false }
  both.supporters[0].gifts[0].refunded = 0
  _ = both.supporters[0].pledges.remove(0)
  expect tab.stored(:local, "campaign") == json.encode(both)
}
