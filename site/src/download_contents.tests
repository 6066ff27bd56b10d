// What the file for mail merge holds.
import clock { FakeClock }
import random
import test_tabs { css, open_tab }
import ./office {
  enter, february_first, load, mail_merge_lines, open_campaign, open_office, show_record,
  small_campaign, suggested,
}
import ./rules/campaign
import ./rules/model { expected_lines }
import ./rules/presets { Preset }
import ./rules/random_campaigns { random_campaign }
import ./rules/random_lists { expected_letters, random_date, random_file, random_records }

with Clock = FakeClock { ms: february_first }, test_tabs

test "the download has every letter, however the table is narrowed" {
  tab = open_office()
  tab.click(css(".band:first-child"))
  expect mail_merge_lines(tab) == [
    "Name,Amount 1,Amount 2,Amount 3,Room left,Limit",
    "Maya Okafor,150,250,350,419.50,1000.00",
    "Noor Haddad,10,15,20,1000.00,1000.00",
    "Olga Park,25,50,100,940.00,1000.00",
    "Ravi Gill,50,75,100,120.00,1000.00",
  ]
  expect tab.downloads()[0].body.starts_with("\u{feff}")
}

test "a limit that's typed but not entered still counts in the download" {
  tab = open_office()
  tab.type("Contribution limit", "15")
  expect mail_merge_lines(tab)[1..] == ["Noor Haddad,10,15,,15.00,15.00"]
  expect tab.is_visible("The file has 1 letter, under a limit of $15.")
}

test "all 240 supporters' letters agree with the plain model, under each preset" {
  set_time_limit(120s)
  tab = open_tab("/")
  var chosen = campaign.sample()
  for preset in Preset.all {
    tab.click("Presets")
    tab.click(preset.label)
    chosen.plan.clauses = preset.clauses()
    lines = mail_merge_lines(tab)[1..]
    expect lines.size > 50 and lines == expected_lines(chosen)
  }
}

// The proofs are about the source, and this and the next run the JavaScript that's made from it.
test "the download and the table agree with the plain model, on random campaigns" {
  set_time_limit(180s)
  for seed in 0..12 {
    chosen = random_campaign(seed)
    tab = open_campaign(chosen)
    lines = if tab.is_disabled("Download for mail merge") {
      List<Text>()
    } else {
      mail_merge_lines(tab)[1..]
    }

    expect lines == expected_lines(chosen)

    shown = suggested(tab).filter(text => text != "No letter")
    expect shown.map(text => text.replace("$", "").replace(",", ""))
      == lines.map(line => Text(line.split(',').list()[1..4].join(" ").trim()))
    tab.close()
  }
}

test "the download agrees with the plain model, on random files" {
  set_time_limit(180s)
  var rng = random.new(1)
  for _ in 0..6 {
    tab = open_office()
    records = random_records(edit rng)
    load(tab, random_file(edit rng, records))
    mailing = random_date(edit rng)
    enter(tab, "Mailing date", "{mailing}")
    lines = if tab.is_disabled("Download for mail merge") {
      List<Text>()
    } else {
      mail_merge_lines(tab)[1..]
    }

    expect lines == expected_letters(small_campaign().plan, records, mailing)
    tab.close()
  }
}

test "each download has the latest refund, pledge, gift or Undo" {
  set_time_limit(120s)
  tab = open_office()
  expect mail_merge_lines(tab).last() == "Ravi Gill,50,75,100,120.00,1000.00"
  for (field, typed, last_line) in [
    ("Refund of gift 1", "680", "Ravi Gill,100,200,350,800.00,1000.00"),
    ("Dollars a month", "100", "Ravi Gill,100,150,200,200.00,1000.00"),
    ("Gift in dollars", "5", "Olga Park,25,50,100,940.00,1000.00"),
  ] {
    show_record(tab, "Ravi Gill")
    enter(tab, field, typed)
    tab.click("Close")
    expect mail_merge_lines(tab).last() == last_line
  }

  tab.click("Undo")
  expect mail_merge_lines(tab).last() == "Ravi Gill,100,150,200,200.00,1000.00"
}
