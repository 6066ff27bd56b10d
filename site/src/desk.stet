// The page's state. Only the campaign is stored, and every suggestion is worked out from it.
import storage
import ./rules/campaign { Campaign }
import ./rules/clause { Clause }

live saved = storage.slot("campaign", campaign.sample())

pub live plan = @saved.value.plan
pub live entries = @saved.value.entries()

pub fn change(make_change: pure fn(edit Campaign)) { @saved.change(make_change) }

pub fn change_clause(id: Int, make_change: pure fn(edit Clause)) {
  change(it => it.plan.change_clause(id, make_change))
}
