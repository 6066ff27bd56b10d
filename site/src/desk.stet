// The page's state. Only the campaign is stored, and every suggestion is worked out from it.
import storage
import extra/undo
import widgets/dialog
import widgets/toasts
import ./rules/campaign { Campaign, Entry }
import ./rules/clause { Clause }
import ./rules/spread
import ./rules/supporter { Supporter }
import ./typing

var history = undo.History<Campaign>.new(max_steps: 100)

// Once another tab has saved, an Undo here would erase its work.
live saved = storage.slot("campaign", campaign.sample(), on.outside_change: @history.clear())

pub live plan = @saved.value.plan
pub live supporters = @saved.value.supporters
pub live has_own_list = @saved.value.has_own_list()
pub live mailing_date = @saved.value.mailing_date
pub live ignored_columns = @saved.value.ignored_columns
pub live entries = @saved.value.entries()
pub live totals = spread.totals(@entries)
pub live is_unreadable = @saved.is_unreadable
pub live is_unsaved = @saved.has_failed
pub live can_undo = @history.can_undo()
pub live can_redo = @history.can_redo()

// A tab that was frozen may have missed another's save, so whatever acts on the campaign asks this.
pub fn newest() -> Campaign {
  @saved.read_again()
  @saved.value
}

pub fn change(make_change: pure fn(edit Campaign)) {
  typing.end_at_change()
  before = newest()
  @saved.change(make_change)
  if @saved.value != before { @history.record(before) }
}

// Asks first if the supporters are from a loaded list, which may have been changed here since.
pub fn may_replace_supporters(replacement: Str) -> Bool {
  if not newest().has_own_list() { return true }
  await dialog.confirm(
    "Replace your list with {replacement}?",
    detail: "Any gifts, refunds and pledges that you entered here go with it. Your rules stay, and Undo brings the list back until you reload.",
    accept: "Replace my list",
    decline: "Keep my list",
    is_destructive: true,
  )
}

pub fn step_back() {
  var current = newest()
  if @history.undo(edit current) { @saved.set(current) }
}

pub fn step_forward() {
  var current = newest()
  if @history.redo(edit current) { @saved.set(current) }
}

// A change to a clause or a supporter is worked out from the one that was `seen` on the screen.
// Another tab may have edited that since, or given its id to another, and then nothing is changed.
fn change_if(
  is_as_seen: pure fn(Campaign) -> Bool,
  make_change: pure fn(edit Campaign),
) -> ignorable Bool {
  if not is_as_seen(newest()) {
    toasts.show("Another tab had changed that. Check it, and try again.", kind: :warning)
    return false
  }

  change(it => if is_as_seen(it) { make_change(edit it) })
  true
}

pub fn change_clause(seen: Clause, make_change: pure fn(edit Clause)) {
  change_if(it => it.plan.clauses.has(seen), it => it.plan.change_clause(seen.id, make_change))
}

pub fn remove_clause(seen: Clause) {
  change_if(it => it.plan.clauses.has(seen), it => it.plan.remove_clause(seen.id))
}

// Returns whether the change was made.
pub fn change_supporter(seen: Supporter, make_change: pure fn(edit Supporter)) -> ignorable Bool {
  // A new gift's age was counted from this date.
  seen_date = @mailing_date
  change_if(
    it => it.supporters.has(seen) and it.mailing_date == seen_date,
    it => {
      if edit it.supporters.first_where(person => person == seen) is some(found) {
        make_change(edit found)
      }
    },
  )
}

var followed_id: Int? = none
pub var is_sheet_open = false

// The supporter whose working is shown. It's the first, until another has been picked.
pub live followed: Entry? =
  @entries.get(@entries.find_where(entry => entry.supporter.id == @followed_id) else 0)

pub fn follow(id: Int) { @followed_id = id }

pub fn open_sheet(id: Int) {
  follow(id)
  @is_sheet_open = true
}

pub fn close_sheet() { @is_sheet_open = false }
