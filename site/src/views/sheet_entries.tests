// What becomes of a refund, a gift or a pledge that's typed in a sheet. These run in Chromium,
// which decides when a field is left.
import test_tabs { BrowserTab, css }
import ../office { in_chromium, mail_merge_lines, open_campaign, suggested }
import ../rules/files { refunded_file }
import ../rules/roster { loaded }

with test_tabs

const refund = "Refund of gift 1"

fn open_eve() -> BrowserTab { in_chromium(open_campaign(loaded(refunded_file))) }

fn open_record(tab: BrowserTab) {
  tab.click("Eve Long")
  tab.click("Gifts and pledges")
}

fn room(tab: BrowserTab) -> Text { tab.texts(css(".supporters tbody td"))[3] }

test "a blank refund counts as 0, as one step, unless it's abandoned with Escape" {
  set_time_limit(120s)
  tab = open_eve()
  for blank in ["", "  "] {
    open_record(tab)
    tab.type(refund, blank)
    tab.press("escape")
    expect room(tab) == "$1,100"

    open_record(tab)
    tab.type(refund, blank)
    tab.click("Close")
    expect tab.texts(css(".books dd"))[3] == "$0"
    expect mail_merge_lines(tab)[1..] == ["Eve Long,50,75,100,100.00,1500.00,E5,"]
    tab.click("Undo")
    expect tab.texts(css(".books dd"))[3] == "$1,000" and suggested(tab) == ["$350 $500 $1,000"]
  }
}
