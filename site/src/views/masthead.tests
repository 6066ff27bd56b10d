import test_tabs { css, open_tab, wait }
import ../office {
  at_first, enter, mail_merge_lines, open_campaign, open_office, show_record, suggested,
  with_every_field,
}
import ../rules/campaign
import ../rules/model { expected_lines }
import ../rules/presets { Preset }
import ../rules/random_campaigns { random_campaign }

with test_tabs

test "the download has every letter, however the table is narrowed" {
  tab = open_office()
  tab.click(css(".band:first-child"))
  expect mail_merge_lines(tab) == [
    "Name,Amount 1,Amount 2,Amount 3,Room left,Limit",
    "Maya Okafor,150,250,350,419.50,1000.00",
    "Noor Haddad,10,15,20,1000.00,1000.00",
    "Olga Park,25,50,100,940.00,1000.00",
    "Ravi Gill,50,75,100,120.00,1000.00",
  ]
  expect tab.downloads()[0].body.starts_with("\u{feff}")
}

test "a limit that's typed but not entered still counts in the download" {
  tab = open_office()
  tab.type("Contribution limit", "15")
  expect mail_merge_lines(tab)[1..] == ["Noor Haddad,10,15,,15.00,15.00"]
  expect tab.is_visible("The file has 1 letter, under a limit of $15.")
}

test "a mistyped limit isn't guessed at, and the page says which limit it's using" {
  set_time_limit(120s)
  refusal = "Enter an amount such as 1500, without the $. The limit is still $1,000."
  tab = open_office()
  expect not tab.is_visible(refusal)
  enter(tab, "Contribution limit", "12,50")
  expect tab.is_visible(refusal) and suggested(tab) == at_first
  enter(tab, "Contribution limit", "1,000")
  expect not tab.is_visible(refusal)
}

test "a limit of $500 that's refused doesn't give a file under the old limit" {
  tab = open_office()
  tab.type("Contribution limit", "$500")
  tab.click("Download for mail merge")
  expect tab.downloads().is_empty()
}

test "there's no file until every number in the rules has been accepted" {
  set_time_limit(120s)
  chosen = with_every_field()
  tab = open_campaign(chosen)
  fields: List<Text> = [
    "Contribution limit", "Days in clause 1", "First percent in clause 3",
    "Second percent in clause 3", "Third percent in clause 3", "Dollars in clause 5",
    "Days in clause 5", "Percent in clause 6", "Least gift in clause 6",
    "Smallest amount to ask for, in dollars", "Featured amount, in dollars",
  ]
  expect tab.count(css(".rules input[inputmode]")) == fields.size

  for files, field in fields {
    accepted = tab.value(field)
    for (typed, key) in [("2,5", ""), ("-5", "enter"), ("", "tab")] {
      // This one may be blank.
      if typed == "" and field == "Featured amount, in dollars" { continue }

      tab.type(field, typed)
      if key != "" { tab.press(key) }
      tab.click("Download for mail merge")
      expect tab.downloads().size == files
      expect tab.value(field) == typed and tab.is_focused(field)
    }

    enter(tab, field, accepted)
    expect tab.downloads().size == files
    expect mail_merge_lines(tab)[1..] == expected_lines(chosen)

    // Only ten downloads may begin in 1.2 seconds.
    wait(200ms)
  }
}

test "with no letters there's nothing to download" {
  tab = open_office()
  enter(tab, "Contribution limit", "9")
  expect tab.is_disabled("Download for mail merge")
}

test "new supporters keep the plan, and can be undone" {
  tab = open_office()
  tab.click("New supporters")
  expect tab.texts(css(".summary small"))[0] == "of 240" and tab.count(css(".clause")) == 4
  tab.click("Undo")
  expect suggested(tab) == at_first
}

test "all 240 supporters' letters agree with the plain model, under each preset" {
  set_time_limit(120s)
  tab = open_tab("/")
  var chosen = campaign.sample()
  for preset in Preset.all {
    tab.click("Presets")
    tab.click(preset.label)
    chosen.plan.clauses = preset.clauses()
    lines = mail_merge_lines(tab)[1..]
    expect lines.size > 50 and lines == expected_lines(chosen)
  }
}

// The proofs are about the source, and this runs the JavaScript that's made from it.
test "the download and the table agree with the plain model, on random campaigns" {
  set_time_limit(180s)
  for seed in 0..12 {
    chosen = random_campaign(seed)
    tab = open_campaign(chosen)
    lines = if tab.is_disabled("Download for mail merge") {
      List<Text>()
    } else {
      mail_merge_lines(tab)[1..]
    }

    expect lines == expected_lines(chosen)

    shown = suggested(tab).filter(text => text != "No letter")
    expect shown.map(text => text.replace("$", "").replace(",", ""))
      == lines.map(line => Text(line.split(',').list()[1..4].join(" ").trim()))
    tab.close()
  }
}

test "each download has the latest refund, pledge, gift or Undo" {
  set_time_limit(120s)
  tab = open_office()
  expect mail_merge_lines(tab).last() == "Ravi Gill,50,75,100,120.00,1000.00"
  for (field, typed, last_line) in [
    ("Refund of gift 1", "680", "Ravi Gill,100,200,350,800.00,1000.00"),
    ("Dollars a month", "100", "Ravi Gill,100,150,200,200.00,1000.00"),
    ("Gift in dollars", "5", "Olga Park,25,50,100,940.00,1000.00"),
  ] {
    show_record(tab, "Ravi Gill")
    enter(tab, field, typed)
    tab.click("Close")
    expect mail_merge_lines(tab).last() == last_line
  }

  tab.click("Undo")
  expect mail_merge_lines(tab).last() == "Ravi Gill,100,150,200,200.00,1000.00"
}
