// The page's state. Only the campaign is stored, and every suggestion is worked out from it.
import storage
import ./rules/campaign { Campaign, Entry }
import ./rules/clause { Clause }

live saved = storage.slot("campaign", campaign.sample())

pub live plan = @saved.value.plan
pub live entries = @saved.value.entries()

pub fn change(make_change: pure fn(edit Campaign)) { @saved.change(make_change) }

pub fn change_clause(id: Int, make_change: pure fn(edit Clause)) {
  change(it => it.plan.change_clause(id, make_change))
}

var followed_id: Int? = none
pub var is_sheet_open = false

// The supporter whose working is shown. It's the first, until another has been picked.
pub live followed: Entry? =
  @entries.get(@entries.find_where(entry => entry.supporter.id == @followed_id) else 0)

pub fn open_sheet(id: Int) {
  @followed_id = id
  @is_sheet_open = true
}

pub fn close_sheet() { @is_sheet_open = false }
