// The featured amount on the page, with figures that were worked out by hand.
import clock { FakeClock }
import test_tabs { BrowserTab, css }
import ./office { enter, february_first, in_chromium, load, mail_merge_lines, open_list, suggested }

with Clock = FakeClock { ms: february_first }, test_tabs

const field = "Featured amount, in dollars"

const four_supporters = """
  ID,Name,Date,Amount
  A1,Ana Ruiz,2026-11-02,100
  C3,Cy Dole,2027-01-18,40
  D4,Dee Park,,
  E5,Eve Long,2026-12-01,200
  """

const with_none: List<Text> = ["$100 $150 $250", "No letter", "$25 $35 $75", "$200 $350 $500"]
const with_250: List<Text> = ["$100 $150 $250", "No letter", "$25 $35 $250", "$250 $350 $500"]

fn outcomes(tab: BrowserTab) -> List<Text> { tab.texts(css(".supporters tbody .status")) }

fn working_of(tab: BrowserTab, name: Str) -> List<Text> {
  tab.click(name)
  steps = tab.texts(css(".steps li"))
  tab.click("Close")
  steps
}

test "it's blank at first, and then goes on each card, in the working and in the download" {
  set_time_limit(120s)
  tab = open_list(four_supporters)
  expect tab.value(field) == "" and suggested(tab) == with_none
  before = working_of(tab, "Dee Park")
  enter(tab, field, "250")
  expect suggested(tab) == with_250
  expect outcomes(tab) == ["All three fit", "Skipped", "All three fit", "All three fit"]
  expect working_of(tab, "Dee Park")
    == before + ["Put the featured amount on the card $250 took the place of $75. $25 · $35 · $250"]
  expect mail_merge_lines(tab) == [
    "Name,Amount 1,Amount 2,Amount 3,Room left,Limit,ID,Address",
    "Ana Ruiz,100,150,250,1400.00,1500.00,A1,",
    "Dee Park,25,35,250,1500.00,1500.00,D4,",
    "Eve Long,250,350,500,1300.00,1500.00,E5,",
  ]
}

test "of two amounts that are equally near, the smaller goes" {
  tab = open_list(four_supporters)
  enter(tab, field, "125")
  expect suggested(tab) == ["$125 $150 $250", "No letter", "$25 $35 $125", "$125 $350 $500"]
  enter(tab, field, "126")
  expect suggested(tab)[0] == "$100 $126 $250"
}

test "the totals follow the cards, and the friendly figures stay as they were" {
  tab = open_list(four_supporters)
  figures = tab.texts(css(".figures"))
  enter(tab, field, "27")
  expect suggested(tab) == ["$27 $150 $250", "No letter", "$27 $35 $75", "$27 $350 $500"]
  expect tab.texts(css(".summary dd")) == ["3 of 4", "0", "0", "1", "$81 to $825"]
  expect tab.texts(css(".figures")) == figures and tab.has_text(css(".figures"), "$25")
}

test "the charts and the reply card follow it, and so does a sheet that's open" {
  set_time_limit(120s)
  tab = open_list(four_supporters)
  enter(tab, field, "600")
  tab.click("$501–1,000: 0 first, 0 second, 3 third")
  expect suggested(tab) == ["$100 $150 $600", "$25 $35 $600", "$200 $350 $600"]
  tab.click("Against the limit")
  expect tab.count(css(".tower .asked[style='height: 40%;']")) == 3

  tab.click("Dee Park")
  expect tab.texts(css(".reply-card li")) == ["$25", "$35", "$600"]
  steps = tab.count(css(".steps li"))
  tab.press("ctrl+z")
  expect tab.texts(css(".reply-card li")) == ["$25", "$35", "$75"]
  expect tab.count(css(".steps li")) == steps - 1
}

test "a short card gains it, and is still trimmed to fit" {
  tab = open_list(four_supporters)
  enter(tab, "Contribution limit", "600")
  tab.type("When an amount doesn't fit", "Just leave it out")
  expect suggested(tab)[3] == "$200 $350"
  enter(tab, field, "250")
  expect suggested(tab)[3] == "$200 $250 $350" and outcomes(tab)[3] == "Trimmed to fit"
}

test "it's left off a card where it would pass the limit" {
  tab = open_list(four_supporters)
  enter(tab, field, "1400")
  expect suggested(tab) == ["$100 $150 $1,400", "No letter", "$25 $35 $1,400", "$200 $350 $500"]
  expect working_of(tab, "Eve Long").last()
    == "Put the featured amount on the card $1,400 doesn't fit in the $1,300 that's left, so it was left off. $200 · $350 · $500"
  expect mail_merge_lines(tab).last() == "Eve Long,200,350,500,1300.00,1500.00,E5,"
  enter(tab, field, "1,000,000")
  tab.reload()
  expect suggested(tab) == with_none and tab.value(field) == "1000000"
}

test "it's on no card while it's under the smallest amount, and the page says so" {
  warning = "$1 is under the smallest amount, so it isn't on any card."
  tab = open_list(four_supporters)
  enter(tab, field, "1")
  expect suggested(tab) == with_none and tab.is_visible(warning)
  enter(tab, "Smallest amount to ask for, in dollars", "1")
  expect suggested(tab)[0] == "$1 $150 $250" and not tab.is_visible(warning)
}

// This and the next run in Chromium, whose own checks stop the download.
test "a refused entry stays in red and stops the download, and emptying the field is one step" {
  set_time_limit(120s)
  tab = in_chromium(open_list(four_supporters))
  before = working_of(tab, "Dee Park")
  enter(tab, field, "250")
  for typed in ["0", "12.50", "1000001", "$250", "lots"] {
    enter(tab, field, typed)
    tab.click("Download for mail merge")
    expect tab.value(field) == typed and tab.name_of(css("input:user-invalid")) == field
    expect suggested(tab) == with_250
  }

  enter(tab, field, "")
  expect tab.count(css("input:user-invalid")) == 0
  expect suggested(tab) == with_none and working_of(tab, "Dee Park") == before
  tab.click("Undo")
  expect tab.value(field) == "250" and suggested(tab) == with_250
  expect tab.downloads().is_empty()
}

test "a refused entry in a blank field stops the download until it's taken out" {
  set_time_limit(120s)
  tab = in_chromium(open_list(four_supporters))
  enter(tab, field, "0")
  tab.click("Download for mail merge")
  expect tab.downloads().is_empty() and tab.value(field) == "0"
  tab.type(field, "")
  expect mail_merge_lines(tab)[2] == "Dee Park,25,35,75,1500.00,1500.00,D4,"
}

test "it outlasts a reload, a load, the mailing date, each preset and new supporters" {
  set_time_limit(120s)
  tab = open_list(four_supporters)
  enter(tab, field, "250")
  tab.reload()
  load(tab, four_supporters)
  tab.click("Replace my list")
  expect tab.value(field) == "250" and suggested(tab) == with_250
  enter(tab, "Mailing date", "2027-02-02")
  expect suggested(tab)[1] == "$35 $50 $250"
  for preset in ["Final-week stretch", "Win back the lapsed", "Blank page", "Steady appeal"] {
    tab.click("Presets")
    tab.click(preset)
    expect tab.value(field) == "250"
  }

  tab.click("New supporters")
  tab.click("Replace my list")
  expect tab.value(field) == "250" and tab.texts(css(".summary small"))[0] == "of 240"
}
