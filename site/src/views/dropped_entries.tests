// What becomes of a refund, a gift or a pledge that's typed in a sheet. Most run in Chromium,
// which decides when a field is left.
import json
import test_tabs { BrowserTab, css, wait }
import ../office {
  enter, mail_merge_lines, open_campaign, open_refunded, refusals_in_sheet, room_in_table,
  show_record, supporter_in_row,
}
import ../rules/files { loaded, refunded_file, small_file }

with test_tabs

const refund = "Refund of gift 1"

// Each way in which the sheet, or one of its fields, can go.
type Exit = close | escape | click_outside | swipe | working | replaced_elsewhere | gift_elsewhere

fn leave(tab: BrowserTab, exit: Exit) {
  match exit {
    :close => tab.click("Close")
    :escape => tab.press("escape")
    :click_outside => {
      tab.point_at(css("dialog"), -100.0, 300.0)
      tab.pointer_down()
      tab.pointer_up()
    }
    :swipe => {
      tab.finger_down(css("dialog h2"), 5.0, 5.0)
      tab.finger_move(css("dialog h2"), 450.0, 5.0)
      tab.finger_up()
    }
    :working => tab.click("The working")
    :replaced_elsewhere => save_elsewhere(tab, refunded_file.replace("E5,Eve Long", "F6,Flo Marsh"))
    :gift_elsewhere => save_elsewhere(tab, "{refunded_file}\nE5,Eve Long,2026-01-01,7,7")
  }

  wait(1s)
}

fn save_elsewhere(tab: BrowserTab, file: Str) {
  tab.store(:local, "campaign", json.encode(loaded(file)))
}

// Opens Eve's record as it was at first, with no notices left over.
fn start_again(tab: BrowserTab) {
  save_elsewhere(tab, refunded_file)
  tab.reload()
  show_record(tab, "Eve Long")
}

fn notices(tab: BrowserTab) -> List<Text> {
  tab.texts(css(".toast, #notices")).filter(text => text != "")
}

test "a refund that's typed either counts or brings a notice, however it's left" {
  set_time_limit(300s)
  tab = open_refunded()
  var faults = List<Text>()
  for (typed, room_if_counted) in [("600", "$700"), ("", "$100"), ("$600", ""), ("1401", "")] {
    for exit in Exit.all.filter(it => it != :escape) {
      start_again(tab)
      tab.type(refund, typed)
      leave(tab, exit)
      is_counted = room_in_table(tab) == room_if_counted and notices(tab) == []
      is_told = room_in_table(tab) == "$1,100" and notices(tab) != []
      if not is_counted and not is_told { faults.push("“{typed}” at {exit.name}") }
    }
  }

  expect faults.join(", ") == ""
}

const gift = "Gift in dollars"
const monthly = "Dollars a month"

fn not_added(field: Str, typed: Str) -> Text {
  "The {if field == gift { "gift" } else { "monthly pledge" }} “{typed}” for Eve Long wasn't added."
}

fn toasts(tab: BrowserTab) -> List<Text> {
  tab.texts(css(".toast")).map(text => Text(text.replace("×", "").trim()))
}

test "a refused gift is explained, and one that wasn't added is quoted" {
  set_time_limit(120s)
  tab = open_refunded()
  show_record(tab, "Eve Long")
  enter(tab, gift, "$900")
  expect refusals_in_sheet(tab)
    == ["Enter an amount such as 25, without the $. It may be from one cent to a million dollars."]
  tab.click("Close")
  expect toasts(tab) == ["The gift “$900” for Eve Long wasn't added."]

  wait(1m)
  show_record(tab, "Eve Long")
  tab.type(monthly, "100")
  tab.press("escape")
  expect toasts(tab) == ["The monthly pledge “100” for Eve Long wasn't added."]
  expect room_in_table(tab) == "$1,100"

  wait(1m)
  show_record(tab, "Eve Long")
  tab.type("Date", "2026-12-01")
  enter(tab, gift, "900")
  tab.click("Close")
  expect notices(tab) == []
  expect mail_merge_lines(tab)[1..] == ["Eve Long,100,150,200,200.00,1500.00,E5,"]
}

test "a gift or a pledge that's typed is quoted once when it's dropped, and is never added" {
  set_time_limit(300s)
  tab = open_refunded()
  var faults = List<Text>()
  for typed in ["900", "$900"] {
    for exit in Exit.all {
      start_again(tab)
      tab.type(gift, typed)
      tab.type(monthly, "1{typed}")
      leave(tab, exit)

      // A change to the same supporter leaves the forms as they are.
      if exit == :gift_elsewhere {
        expect notices(tab) == [] and tab.value(gift) == typed
        leave(tab, :close)
      }

      is_told = toasts(tab).sorted() == [not_added(gift, typed), not_added(monthly, "1{typed}")]
      if not is_told or room_in_table(tab) != "$1,100" { faults.push("“{typed}” at {exit.name}") }
    }
  }

  expect faults.join(", ") == ""
}

test "typing in a form outlasts another change in the sheet, and an emptied form drops nothing" {
  set_time_limit(120s)
  tab = open_refunded()
  for field in [gift, monthly] {
    for typed in ["900", "$900"] {
      start_again(tab)
      tab.type(field, typed)
      tab.click("Remove gift 1")
      expect tab.value(field) == typed and notices(tab) == []
      tab.type(field, " ")
      tab.click("Close")
      expect notices(tab) == []
    }
  }
}

test "a gift or a pledge that another tab's change keeps out is quoted" {
  set_time_limit(120s)
  tab = open_refunded()
  newer = json.encode(loaded(refunded_file.replace("1000", "900")))
  for field in [gift, monthly] {
    start_again(tab)
    tab.store(:local, "campaign", newer, is_heard: false)
    enter(tab, field, "5")
    expect toasts(tab).has(not_added(field, "5")) and tab.stored(:local, "campaign") == newer
  }
}

// README.md gives this as a limit.
test "a refund whose text is put back stands, though a notice says that it wasn't entered" {
  set_time_limit(120s)
  tab = open_refunded()
  show_record(tab, "Eve Long")
  tab.focus(refund)
  for key in ["end", "5", "backspace"] { tab.press(key) }
  tab.click("Close")
  expect toasts(tab) == ["The refund “1000.00” for Eve Long wasn't entered."]
  expect room_in_table(tab) == "$1,100"
}

test "a refund that a finger pushes away is quoted, or called blank" {
  set_time_limit(120s)
  tab = open_refunded()
  for (typed, notice) in [
    ("600", "The refund “600” for Eve Long wasn't entered."),
    ("", "The blank refund for Eve Long wasn't entered."),
  ] {
    start_again(tab)
    tab.type(refund, typed)
    leave(tab, :swipe)
    expect toasts(tab) == [notice] and room_in_table(tab) == "$1,100"
  }
}

test "a refused refund and a dropped gift each bring one notice" {
  set_time_limit(120s)
  tab = open_refunded()
  show_record(tab, "Eve Long")
  tab.type(refund, "$600")
  tab.type(gift, "5")
  leave(tab, :close)
  expect notices(tab).size == 2 and notices(tab).count(text => text.contains(refund)) == 1
  expect toasts(tab) == ["The gift “5” for Eve Long wasn't added."]
    and room_in_table(tab) == "$1,100"
}

test "the notice of a gift that another tab's load dropped waits for this tab to be seen" {
  tab = open_campaign(loaded(small_file))
  show_record(tab, supporter_in_row(1))
  tab.type("Gift in dollars", "900")
  tab.hide()
  tab.store(:local, "campaign", json.encode(loaded("ID,Name,Date,Amount\nF6,Flo Marsh,,")))
  wait(5m)
  tab.show()
  expect tab.is_visible("The gift “900” for Ana Ruiz wasn't added.")
}
