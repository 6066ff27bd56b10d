// Undo and Redo, by button and by key. The tests about typing run in Chromium, which has an undo of
// its own for that, and keeps one history for all the fields on a page.
import clock { FakeClock }
import random { Rng }
import test_tabs { BrowserTab, css, open_tab, wait }
import ./office {
  at_first, enter, february_first, in_chromium, mail_merge_lines, open_list, open_office,
  room_in_sheet, show_record, suggested,
}
import ./rules/random_campaigns { one_of }

with Clock = FakeClock { ms: february_first }, test_tabs

test "Undo and Redo go a change at a time, by button or by key" {
  set_time_limit(120s)
  tab = open_office()
  expect tab.is_disabled("Undo") and tab.is_disabled("Redo")
  enter(tab, "Contribution limit", "900.50")
  tab.click("Presets")
  tab.click("Blank page")
  tab.click("Undo")
  expect tab.count(css(".clause")) == 4 and tab.value("Contribution limit") == "900.50"
  tab.press("ctrl+z")
  expect suggested(tab) == at_first and tab.is_disabled("Undo")
  tab.press("ctrl+shift+z")
  expect tab.value("Contribution limit") == "900.50"
  tab.click("Redo")
  tab.reload()
  expect tab.count(css(".clause")) == 0
}

test "a change that changes nothing isn't a step" {
  tab = open_office()
  enter(tab, "Contribution limit", "1,000")
  expect tab.is_disabled("Undo")
}

test "the keys undo and redo a change wherever it was made" {
  set_time_limit(120s)
  for (button, is_in_sheet) in [
    ("Use clause 1", false),
    ("Remove clause 2", false),
    ("New supporters", false),
    ("Remove gift 1", true),
    ("Remove pledge 1", true),
  ] {
    tab = open_office()
    if is_in_sheet { show_record(tab, "Maya Okafor") }

    before = tab.stored(:local, "campaign")
    tab.click(button)
    after = tab.stored(:local, "campaign")
    tab.press("ctrl+z")
    expect after != before and tab.stored(:local, "campaign") == before
    tab.press("ctrl+shift+z")
    expect tab.stored(:local, "campaign") == after
    tab.close()
  }
}

test "Ctrl+Z in the sheet takes back a refund, and not just its text" {
  set_time_limit(120s)
  tab = open_office()
  show_record(tab, "Ravi Gill")
  enter(tab, "Refund of gift 1", "680")
  tab.press_in("Close", "ctrl+z")
  expect room_in_sheet(tab) == "$120" and tab.value("Refund of gift 1") == "0.00"
}

const limit = "Contribution limit"
const featured = "Featured amount, in dollars"
const letter_under_500 = "Eve Long,50,75,100,100.00,500.00,E5,"

fn open_eve() -> BrowserTab {
  in_chromium(open_list("ID,Name,Date,Amount\nE5,Eve Long,2026-12-01,400"))
}

test "Ctrl+Z takes back a removed figure or an entered date, and leaves the limit" {
  set_time_limit(120s)
  tab = open_eve()
  enter(tab, limit, "500")
  tab.click("Remove: $750")
  tab.press("ctrl+z")
  expect tab.value(limit) == "500" and tab.is_visible("Remove: $750")

  enter(tab, "Mailing date", "2026-12-10")
  expect suggested(tab) == ["No letter"]
  tab.press("ctrl+z")
  expect tab.value("Mailing date") == "2027-02-01"
  expect mail_merge_lines(tab)[1..] == [letter_under_500]
}

test "the keys in a search box change only its text, however often they're pressed" {
  set_time_limit(120s)
  for box in ["Find a supporter", "Follow someone else"] {
    tab = open_eve()
    enter(tab, limit, "500")
    tab.type(box, "eve")
    for (key, left) in [("ctrl+z", ""), ("ctrl+shift+z", "eve")] {
      for _ in 0..5 {
        tab.press(key)
        wait(1s)
        expect tab.value(limit) == "500" and suggested(tab) == ["$50 $75 $100"]
      }

      expect tab.value(box) == left
    }

    tab.press("escape")
    expect mail_merge_lines(tab)[1..] == [letter_under_500]
    tab.store(:local, "campaign", none)
    tab.close()
  }
}

test "the keys undo and redo a removed figure, and leave the featured amount" {
  set_time_limit(120s)
  tab = open_eve()
  enter(tab, featured, "250")
  tab.click("Remove: $15")
  tab.press("ctrl+z")
  expect tab.value(featured) == "250" and tab.is_visible("Remove: $15")
  expect mail_merge_lines(tab)[1..] == ["Eve Long,250,500,1000,1100.00,1500.00,E5,"]
  tab.press("ctrl+shift+z")
  expect tab.value(featured) == "250" and not tab.is_visible("Remove: $15")
}

test "Ctrl+Z brings back a figure that was removed after some typing, and leaves that typing" {
  set_time_limit(120s)
  tab = in_chromium(open_tab("/"))
  tab.type("Add a friendly figure", "27")
  tab.click("Remove: $750")
  expect not tab.is_visible("Remove: $750")
  tab.press("ctrl+z")
  expect tab.is_visible("Remove: $750") and not tab.is_visible("Remove: $27")
  expect tab.value("Add a friendly figure") == "27"
}

test "amid typing, Ctrl+Z goes back to the number that was entered, and no further" {
  set_time_limit(120s)
  tab = open_eve()
  enter(tab, limit, "500")
  tab.press("7")
  expect tab.value(limit) == "5007"
  for _ in 0..3 { tab.press("ctrl+z") }
  expect tab.value(limit) == "500"
  expect mail_merge_lines(tab)[1..] == [letter_under_500]
}

test "undoing some typing doesn't put back a limit that another tab has replaced" {
  set_time_limit(120s)
  tab = open_eve()
  enter(tab, limit, "900")
  tab.press("7")
  saved = tab.stored(:local, "campaign") else panic("a limit has been entered")
  tab.store(:local, "campaign", saved.replace(`"limit":900`, `"limit":500`))
  for _ in 0..3 { tab.press("ctrl+z") }
  expect mail_merge_lines(tab)[1..] == [letter_under_500] and tab.value(limit) == "500.00"
}

const numbers: List<Text> = [
  limit,
  featured,
  "Smallest amount to ask for, in dollars",
  "Days in clause 1",
  "First percent in clause 5",
]

const search_boxes: List<Text> = ["Find a supporter", "Follow someone else"]
const keys: List<Text> = ["ctrl+z", "ctrl+z", "ctrl+shift+z"]

// What's saved, and the text of each of the rules' fields.
data State { saved: Text?, texts: List<Text> }

fn state(tab: BrowserTab, except: Str = "") -> State {
  fields = (numbers + ["Mailing date"]).filter(field => field != except)
  State {
    saved: tab.stored(:local, "campaign"),
    texts: fields.map(field => tab.value(field).replace(".00", "")),
  }
}

// Makes a change that no earlier step has, and leaves the focus wherever that does.
fn make_change(tab: BrowserTab, edit rng: Rng, step: Int) {
  match rng.below(4) {
    0 => tab.click(css(".chip:first-of-type .chip-remove"))
    1 => enter(tab, "Add a friendly figure", "{601 + step}")
    2 => enter(tab, "Mailing date", "{2030 + step}-03-04")
    else => {
      tab.type(one_of(edit rng, numbers), "{101 + step}")
      tab.press(if rng.below(2) == 0 { "enter" } else { "tab" })
    }
  }
}

// Expects that the keys change nothing but the text of the field that has the focus.
fn expect_keys_stay_in(tab: BrowserTab, edit rng: Rng, field: Str) {
  before = state(tab, except: field)
  for _ in 0..5 {
    tab.press(one_of(edit rng, keys + ["ctrl+y"]))
    expect state(tab, except: field) == before and tab.is_focused(field)
  }
}

test "among random entries, the keys step through the page's changes, or stay in their field" {
  set_time_limit(240s)
  tab = open_eve()
  var rng = random.new(1), states = [state(tab)] + List<State>(), at = 0
  for step in 0..36 {
    match step % 3 {
      0 => {
        make_change(tab, edit rng, step)
        at += 1
        states = states[..at] + [state(tab)]
        for _ in 0..rng.below(5) {
          key = one_of(edit rng, keys)
          if key == "ctrl+z" and at == 0 { break }
          tab.press(key)
          at = if key == "ctrl+z" { at - 1 } else { min(at + 1, states.size - 1) }
          expect state(tab) == states[at]
        }
      }
      1 => {
        box = one_of(edit rng, search_boxes)
        if rng.below(3) == 0 { tab.focus(box) } else { tab.type(box, "e") }
        expect_keys_stay_in(tab, edit rng, box)
        tab.press("escape")
      }
      else => {
        field = one_of(edit rng, numbers)
        tab.type(field, one_of(edit rng, ["77", "$77"] + List<Text>()))
        expect_keys_stay_in(tab, edit rng, field)

        // Undoing all of the typing leaves nothing to enter.
        for _ in 0..4 { tab.press("ctrl+z") }
      }
    }

    // Where the page has no use for a key, the browser mustn't find one.
    tab.press_in("Presets", "ctrl+y")
    expect state(tab) == states[at]
  }
}

test "in a sheet, the keys take back what was added, but leave it alone amid typing" {
  set_time_limit(120s)
  tab = open_eve()
  enter(tab, limit, "500")
  show_record(tab, "Eve Long")
  for field in ["Refund of gift 1", "Gift in dollars", "Dollars a month"] {
    before = state(tab)
    enter(tab, field, "5")
    after = state(tab)
    tab.press("ctrl+z")
    expect after != before and state(tab) == before
    tab.press("ctrl+shift+z")
    expect state(tab) == after
  }

  // Typing is still unfinished when it's come back to, even after another change.
  for (field, typed) in [("Gift in dollars", "9"), ("Dollars a month", "9"), ("Payments", "99")] {
    tab.type(field, typed)
    enter(tab, "Refund of gift 1", "1.{field.size}")
    tab.focus(field)
    before = state(tab)
    for _ in 0..3 { tab.press("ctrl+z") }
    expect state(tab) == before and tab.is_focused(field)
  }
}
