// Everything that the finance director decides.
import ./asks { Fallback }
import ./clause { Action, Audience, Clause }
import ./figures { Figures }
import ./money { Amount, Dollars }

pub const usual_figures = Figures {
  listed: [5, 10, 15, 20, 25, 35, 50, 75, 100, 150, 200, 250, 350, 750],
}

pub data Plan {
  limit: Amount = 1500,
  clauses: List<Clause> = [],
  smallest: Dollars = 10,
  figures: Figures = usual_figures,
  fallback: Fallback = :friendly,
  featured: Dollars? = none,
}

// The order in which clauses usually make sense.
table stage(action: Action) -> Int {
  :skip                          => 0
  :start_from(_) or :start_at(_) => 1
  :scale(_)                      => 2
  :spread(_)                     => 3
  :round(_)                      => 4
}

pub fn Plan.next_clause_id(self) -> Int {
  // Otherwise a change to one clause would land on another.
  claim every clause in @clauses { clause.id != result }

  (@clauses.map(clause => clause.id).max() else 0) + 1
}

// Puts the clause before those that usually follow it, since a start at the very end would undo all
// the others.
pub fn Plan.add_clause(edit self, action: Action, audience: Audience) {
  place = @clauses
      .find_last_where(clause => stage(clause.action) <= stage(action))
      .map(at => at + 1)
    else 0
  @clauses.insert(place, Clause { id: @next_clause_id(), action, audience })
}

pub fn Plan.remove_clause(edit self, id: Int) { @clauses.retain(clause => clause.id != id) }

// Does nothing if the clause has gone, as it may have in another tab.
pub fn Plan.change_clause(edit self, id: Int, change: pure fn(edit Clause)) {
  if edit @clauses.first_where(clause => clause.id == id) is some(found) { change(edit found) }
}
