import test_tabs { css, wait }
import ../office { enter, load, mail_merge_lines, open_campaign, with_every_field }
import ../rules/files { small_file }
import ../rules/model { expected_lines }

with test_tabs

test "there's no file until every number in the rules has been accepted" {
  set_time_limit(120s)
  chosen = with_every_field()
  tab = open_campaign(chosen)
  fields: List<Text> = [
    "Contribution limit", "Days in clause 1", "First percent in clause 3",
    "Second percent in clause 3", "Third percent in clause 3", "Dollars in clause 5",
    "Days in clause 5", "Percent in clause 6", "Least gift in clause 6",
    "Smallest amount to ask for, in dollars", "Featured amount, in dollars",
  ]
  expect tab.count(css(".rules input[inputmode]")) == fields.size

  for files, field in fields {
    accepted = tab.value(field)
    for (typed, key) in [("2,5", ""), ("-5", "enter"), ("", "tab")] {
      // This one may be blank.
      if typed == "" and field == "Featured amount, in dollars" { continue }

      tab.type(field, typed)
      if key != "" { tab.press(key) }
      tab.click("Download for mail merge")
      expect tab.downloads().size == files
      expect tab.value(field) == typed and tab.is_focused(field)
    }

    enter(tab, field, accepted)
    expect tab.downloads().size == files
    expect mail_merge_lines(tab)[1..] == expected_lines(chosen)

    // Only ten downloads may begin in 1.2 seconds.
    wait(200ms)
  }
}

// This finds the fields for itself, so it also checks any that's added later.
test "every field for a number or a date outside the sheet is one that can stop the download" {
  tab = open_campaign(with_every_field())
  load(tab, small_file)
  typed = "main input:not([type=checkbox], [type=file], [type=search], [role=combobox])"
  expect tab.count(css("{typed}[form=mailing]")) == 12
  expect tab.count(css("{typed}:not([form=mailing])")) == 0
}
