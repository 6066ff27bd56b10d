// All that the page saves.
import json { Json }
import ./made_up
import ./plan { Plan }
import ./presets { Preset }
import ./suggestion { Suggestion, suggest }
import ./supporter { Supporter }

pub data Campaign { plan: Plan, supporters: List<Supporter> }
pub Campaign is Json

// A supporter, with what the plan suggests for them.
pub data Entry { supporter: Supporter, suggestion: Suggestion }

pub fn sample() -> Campaign {
  Campaign { plan: Plan { clauses: Preset.steady.clauses() }, supporters: made_up.supporters(1) }
}

pub fn Campaign.entries(self) -> List<Entry> {
  claim result.size == @supporters.size
  claim every at, entry in result {
    entry.supporter == @supporters[at] and entry.suggestion == suggest(@plan, @supporters[at])
  }

  @supporters.map(person => Entry { supporter: person, suggestion: suggest(@plan, person) })
}
