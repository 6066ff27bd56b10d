// When the page downloads a file. The tests of Enter run in Chromium, where it can send a form that
// the simulated browser wouldn't.
import clock { FakeClock }
import random
import test_tabs { BrowserTab, css, open_tab, wait }
import time { Date }
import ./office {
  enter, february_first, files_so_far, in_chromium, is_red, load, open_campaign, open_list,
  open_office, show_record, suggested, with_every_field,
}
import ./rules/campaign
import ./rules/files { two_supporters }
import ./rules/model { expected_lines }
import ./rules/money { Usd }
import ./rules/random_campaigns { one_of }
import ./rules/supporter { Gift, Supporter }

with Clock = FakeClock { ms: february_first }, test_tabs

const download = "Download for mail merge"
const top_row = "Name,Amount 1,Amount 2,Amount 3,Room left,Limit,ID,Address"
const cy_letter = "Cy Dole,35,50,100,1460.00,1500.00,C3,"
const dee_letter = "Dee Park,25,35,75,1500.00,1500.00,D4,"

fn tells_of_a_file(tab: BrowserTab) -> Bool { tab.has_text(css("body"), "The file has") }

test "Enter sets the mailing date as one step, and gives no file" {
  set_time_limit(120s)
  tab = in_chromium(open_list(two_supporters))
  enter(tab, "Mailing date", "2027-02-02")
  expect suggested(tab)[0] == "$35 $50 $100"
  expect files_so_far(tab) == [] and not tells_of_a_file(tab)
  tab.click("Undo")
  expect tab.value("Mailing date") == "2027-02-01"
  expect tab.texts(css(".supporters tbody tr:first-child td")).last() == "Skipped"
}

test "Enter in a mailing date that hasn't changed gives no file" {
  set_time_limit(120s)
  tab = in_chromium(open_list(two_supporters))
  tab.press_in("Mailing date", "enter")
  expect files_so_far(tab) == [] and tab.value("Mailing date") == "2027-02-01"
}

test "trying three dates and then pressing Download gives one file, for the last" {
  set_time_limit(120s)
  tab = in_chromium(open_list(two_supporters))
  for date in ["2027-03-01", "2027-02-02", "2027-01-10"] { enter(tab, "Mailing date", date) }
  tab.click(download)
  expect files_so_far(tab) == [[top_row, dee_letter]] and tells_of_a_file(tab)
}

test "Enter on Download gives one file, for a date that was typed but not entered" {
  set_time_limit(120s)
  tab = in_chromium(open_list(two_supporters))
  tab.type("Mailing date", "2027-02-02")
  tab.press_in(download, "enter")
  expect files_so_far(tab) == [[top_row, cy_letter, dee_letter]]
}

test "Enter in the mailing date keeps the focus there while a number is refused" {
  set_time_limit(120s)
  tab = in_chromium(open_list(two_supporters))
  enter(tab, "Contribution limit", "$500")
  tab.press_in("Mailing date", "enter")
  expect is_red(tab, "#limit") and tab.is_focused("Mailing date")
}

test "Enter in the rules, the search or a gift's date gives no file" {
  set_time_limit(120s)
  tab = in_chromium(open_list(two_supporters))
  numbers: List<Text> = [
    "Contribution limit", "Days in clause 1", "Dollars in clause 3", "Percent in clause 4",
    "Days in clause 4", "First percent in clause 5", "Second percent in clause 5",
    "Third percent in clause 5", "Smallest amount to ask for, in dollars",
    "Featured amount, in dollars",
  ]
  expect tab.count(css(".rules input[inputmode]")) == numbers.size
  for field in numbers + ["Find a supporter"] { tab.press_in(field, "enter") }

  show_record(tab, "Dee Park")
  tab.type("Gift in dollars", "100")
  enter(tab, "Date", "2026-12-01")
  expect tab.texts(css(".gifts p")) == ["$100 on Dec 1, 2026"]
  expect tab.texts(css(".reply-card li")) == ["$100", "$150", "$250"]
  tab.click("Close")
  expect tab.texts(css(".supporters tbody tr:last-child td"))[3] == "$1,400"
  expect files_so_far(tab) == []
}

// A browser sends a form with no submit button if it has just one field, which would reload the
// page.
test "with no clauses, Enter in the few fields that are left gives no file, and keeps Undo" {
  set_time_limit(120s)
  tab = in_chromium(open_tab("/"))
  tab.click("Presets")
  tab.click("Blank page")
  for field in [
    "Contribution limit",
    "Smallest amount to ask for, in dollars",
    "Featured amount, in dollars",
  ] {
    tab.press_in(field, "enter")
    expect files_so_far(tab) == [] and tab.is_enabled("Undo") and tab.is_focused(field)
  }
}

// Tabs once round the page, or the dialog that's open, and presses Enter in each field and choice.
// It finds them for itself, so it also tries any that's added later.
fn expect_no_file_from_any_field(tab: BrowserTab, within: Str) {
  field = "{within} :is(input:not([hidden]), select, textarea)"
  var tried = Set<Text>()
  for _ in 0..300 {
    if tried.size == tab.count(css(field)) { break }
    tab.press("tab")
    if tab.count(css("{field}:focus")) == 0 { continue }

    name = tab.name_of(css(":focus"))
    tried.add(name)

    // The first may open a list or a calendar, which the second picks from.
    tab.press("enter")
    tab.press("enter")
    culprit: Text? = if files_so_far(tab) != [] or tells_of_a_file(tab) { name } else { none }
    expect culprit == none
  }

  expect tried.size == tab.count(css(field)) and tried.size > 0
}

test "no field or choice gives a file at Enter, with made-up supporters or a loaded list" {
  set_time_limit(240s)
  tab = in_chromium(open_campaign(with_every_field()))

  // A phone's table has one more choice, which sorts it.
  tab.resize(390, 800)
  for (is_loaded, giver) in [(false, "Maya Okafor"), (true, "Cy Dole")] {
    if is_loaded { load(tab, two_supporters) }
    expect_no_file_from_any_field(tab, "main")
    tab.click("Filter by Outcome")
    expect_no_file_from_any_field(tab, ":popover-open")
    tab.press("escape")
    show_record(tab, giver)
    expect_no_file_from_any_field(tab, "dialog")
    tab.click("Close")
  }
}

table Field | label: Str           | accepted: List<Text>                       | refused: List<Text> {
  date      | "Mailing date"       | ["2027-01-10", "2027-02-02", "2028-03-01"] | ["1999-12-31", ""]
  limit     | "Contribution limit" | ["90.00", "130.00", "1500.00"]             | ["$500", ""]
  days      | "Days in clause 1"   | ["3", "14", "500"]                         | ["-5", "2,5"]
}

// The plain model's file for what the fields show. There's none while one of them is refused.
fn file_as_shown(tab: BrowserTab) -> List<Text>? {
  if Field.all.any(field => field.refused.has(tab.value(field.label))) { return none }

  var shown = campaign.sample()
  shown.plan.limit = try Usd.read(tab.value(Field.limit.label))
  shown.plan.clauses[0].audience = :recent(try tab.value(Field.days.label).to_int())
  days_ago =
    time.days_between(try Date.parse("2027-01-18"), try Date.parse(tab.value(Field.date.label)))
  shown.supporters = [
    Supporter { id: 0, name: "Cy Dole", gifts: [Gift { days_ago, amount: 40 }] },
    Supporter { id: 1, name: "Dee Park" },
  ]
  letters =
    expected_lines(shown).map(line => "{line},{if line.starts_with("Cy") { "C3" } else { "D4" }},")
  [top_row] + letters
}

type Press = click | enter | space | held_enter

fn press(tab: BrowserTab, button: Str, how: Press) {
  match how {
    :click => tab.click(button)
    :enter | :space => tab.press_in(button, how.name)
    :held_enter => {
      tab.focus(button)
      tab.key_down("enter")
      tab.key_repeat("enter")
      tab.key_up("enter")
    }
  }
}

test "among random entries, there's one file for each press, and it's as the page showed" {
  set_time_limit(240s)
  tab = in_chromium(open_list(two_supporters))
  var rng = random.new(1), asked_for = List<List<Text>>()
  for _ in 0..120 {
    field = one_of(edit rng, Field.all)
    choices = if rng.below(5) == 0 { field.refused } else { field.accepted }
    tab.type(field.label, one_of(edit rng, choices))
    if rng.below(3) > 0 {
      tab.press(if rng.below(2) == 0 { "enter" } else { "tab" })
    }

    if rng.below(2) == 0 {
      if file_as_shown(tab) is some(file) { asked_for.push(file) }
      press(tab, download, one_of(edit rng, Press.all))
    }

    // Only ten downloads may begin in 1.2 seconds.
    wait(200ms)
    expect files_so_far(tab) == asked_for
  }

  expect asked_for.size >= 20
}

test "each button gives its own file once, however it's pressed" {
  set_time_limit(120s)
  tab = in_chromium(open_list(two_supporters))
  tab.click("What the file needs")
  var names = List<Text>()
  for how in Press.all {
    press(tab, download, how)
    press(tab, "Download an example file", how)
    names += ["suggested-amounts.csv", "example-supporters.csv"]
    expect tab.downloads().map(file => file.name) == names
  }
}

test "with no letters there's nothing to download" {
  tab = open_office()
  enter(tab, "Contribution limit", "9")
  expect tab.is_disabled("Download for mail merge")
}
