// The page's state. Only the campaign is stored, and every suggestion is worked out from it.
import storage
import extra/undo
import ./rules/campaign { Campaign, Entry }
import ./rules/clause { Clause }
import ./rules/spread
import ./rules/supporter { Gift, Pledge, Supporter }

var history = undo.History<Campaign>.new(max_steps: 100)

// Once another tab has saved, an Undo here would erase its work.
live saved = storage.slot("campaign", campaign.sample(), on.outside_change: @history.clear())

pub live whole_campaign = @saved.value
pub live plan = @saved.value.plan
pub live entries = @saved.value.entries()
pub live totals = spread.totals(@entries)
pub live is_unreadable = @saved.is_unreadable
pub live can_undo = @history.can_undo()
pub live can_redo = @history.can_redo()

pub fn change(make_change: pure fn(edit Campaign)) {
  @saved.read_again()
  before = copy @saved.value
  @saved.change(make_change)
  if @saved.value != before { @history.record(before) }
}

pub fn step_back() {
  @saved.read_again()
  var current = copy @saved.value
  if @history.undo(edit current) { @saved.set(current) }
}

pub fn step_forward() {
  @saved.read_again()
  var current = copy @saved.value
  if @history.redo(edit current) { @saved.set(current) }
}

pub fn change_clause(id: Int, make_change: pure fn(edit Clause)) {
  change(it => it.plan.change_clause(id, make_change))
}

pub fn change_supporter(id: Int, make_change: pure fn(edit Supporter)) {
  change(it => {
    if edit it.supporters.first_where(person => person.id == id) is some(found) {
      make_change(edit found)
    }
  })
}

// These three act only on the row that was `seen`, since another tab may have moved it.
pub fn replace_gift(id: Int, at: Int, seen: Gift, changed: Gift) {
  change_supporter(id, it => if it.gifts.get(at) == seen { it.gifts[at] = changed })
}

pub fn remove_gift(id: Int, at: Int, seen: Gift) {
  change_supporter(id, it => if it.gifts.get(at) == seen { _ = it.gifts.remove(at) })
}

pub fn remove_pledge(id: Int, at: Int, seen: Pledge) {
  change_supporter(id, it => if it.pledges.get(at) == seen { _ = it.pledges.remove(at) })
}

var followed_id: Int? = none
pub var is_sheet_open = false

// The supporter whose working is shown. It's the first, until another has been picked.
pub live followed: Entry? =
  @entries.get(@entries.find_where(entry => entry.supporter.id == @followed_id) else 0)

pub fn follow(id: Int) { @followed_id = id }

pub fn open_sheet(id: Int) {
  follow(id)
  @is_sheet_open = true
}

pub fn close_sheet() { @is_sheet_open = false }
