// What the page tests share: a small campaign whose figures were worked out by hand, ways to open
// the page, and steps to take on it.
import json
import test_tabs { BrowserTab, css, open_tab }
import ./rules/campaign { Campaign }
import ./rules/clause { Clause }
import ./rules/files { loaded, refunded_file, small_file }
import ./rules/people { maya, newcomer }
import ./rules/plan { Plan }
import ./rules/supporter { Gift, Pledge, Supporter }

// Maya is trimmed to fit, Noor has never given, Olga has room for all three amounts, Pat is pledged
// past the limit, Quinn gave last week, and Ravi has room for none of his own amounts.
pub fn small_campaign() -> Campaign {
  Campaign {
    plan: Plan {
      limit: 1000,
      clauses: [
        Clause { id: 0, action: :skip, audience: :recent(30) },
        Clause { id: 1, action: :start_from(:largest) },
        Clause { id: 2, action: :spread([50, 100, 200]) },
        Clause { id: 3, action: :round(:down) },
      ],
    },
    supporters: [
      maya(),
      newcomer(),
      Supporter { id: 3, name: "Olga Park", gifts: [Gift { days_ago: 300, amount: 60 }] },
      Supporter { id: 4, name: "Pat Dunne", pledges: [Pledge { monthly: 110, payments_left: 10 }] },
      Supporter { id: 5, name: "Quinn Ito", gifts: [Gift { days_ago: 7, amount: 40 }] },
      Supporter { id: 6, name: "Ravi Gill", gifts: [Gift { days_ago: 50, amount: 880 }] },
    ],
  }
}

// The small campaign, with clauses that have every other kind of number.
pub fn with_every_field() -> Campaign {
  var chosen = small_campaign()
  chosen.plan.clauses += [
    Clause { id: 4, action: :start_at(40), audience: :lapsed(180) },
    Clause { id: 5, action: :scale(50), audience: :major(250) },
  ]
  chosen
}

pub fn open_campaign(chosen: Campaign) -> BrowserTab {
  tab = open_tab("/")
  tab.store(:local, "campaign", json.encode(chosen))
  tab.reload()
  tab
}

pub fn open_office() -> BrowserTab { open_campaign(small_campaign()) }

// Opens the small campaign in a tab that then misses another's save, as a frozen tab does.
pub fn open_behind(newer: Campaign) -> BrowserTab {
  tab = open_office()
  tab.store(:local, "campaign", json.encode(newer), is_heard: false)
  tab
}

// Opens the first screen, and loads the file.
pub fn open_list(file: Str = small_file) -> BrowserTab {
  tab = open_tab("/")
  load(tab, file)
  tab
}

// Opens Eve's list, with her refunded gift, in Chromium.
pub fn open_refunded() -> BrowserTab { in_chromium(open_campaign(loaded(refunded_file))) }

// Asking for a size is what moves a test to Chromium.
pub fn in_chromium(tab: BrowserTab) -> BrowserTab {
  _ = tab.bounding_box(css("html"))
  tab
}

pub fn enter(tab: BrowserTab, field: Str, text: Str) {
  tab.type(field, text)
  tab.press("enter")
}

// Chooses a file with this text for "Load my list".
pub fn load(tab: BrowserTab, file: [u8]) {
  tab.add_file("list.csv", "text/csv", file)
  tab.type(css(".my-list input[type=file]"), "list.csv")
}

// Opens the sheet of the supporter whom this target names, and turns to their gifts and pledges.
pub fn show_record(tab: BrowserTab, supporter: Str) {
  tab.click(supporter)
  tab.click("Gifts and pledges")
}

// A target for the name in that row of the table, counting from 1.
pub fn supporter_in_row(row: Int) -> Text { css(".supporters tbody tr:nth-child({row}) .row-link") }

// 09:00 UTC on 2027-02-01, for a test's clock.
pub const february_first = 1_801_472_400_000

// The lines of each file that has been downloaded.
pub fn files_so_far(tab: BrowserTab) -> List<List<Text>> {
  tab.downloads().map(file => file.text().lines().map(line => Text(line)))
}

// Presses Download, and returns the new file's lines, with its headings.
pub fn mail_merge_lines(tab: BrowserTab) -> List<Text> {
  earlier = tab.downloads().size
  tab.click("Download for mail merge")
  files_so_far(tab)[earlier]
}

// These three read the sheet that's open.
pub fn card_in_sheet(tab: BrowserTab) -> Text { tab.texts(css(".reply-card li")).join(" ") }

pub fn room_in_sheet(tab: BrowserTab) -> Text { tab.texts(css(".ledger .total dd"))[0] }

pub fn refusals_in_sheet(tab: BrowserTab) -> List<Text> { tab.texts(css("dialog .refusal")) }

// The room of the table's first supporter.
pub fn room_in_table(tab: BrowserTab) -> Text { tab.texts(css(".supporters tbody td"))[3] }

// The table's column of suggested amounts.
pub fn suggested(tab: BrowserTab) -> List<Text> { tab.texts(css(".supporters .amounts")) }

pub const at_first: List<Text> = [
  "$150 $250 $350", "$10 $15 $20", "$25 $50 $100", "No letter", "No letter", "$50 $75 $100",
]

// The friendly figures that are listed.
pub fn chips(tab: BrowserTab) -> List<Text> {
  tab.texts(css(".figures .chip")).map(text => Text(text.replace("×", "").trim()))
}

// The totals of a loaded list.
pub fn books(tab: BrowserTab) -> Text { tab.texts(css(".books div")).join(", ") }

pub fn is_red(tab: BrowserTab, selector: Str) -> Bool {
  tab.is_visible(css("{selector}:user-invalid"))
}
