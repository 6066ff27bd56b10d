test "new clauses fall into an order that makes sense" {
  var plan = Plan {}
  added: List<Action> = [
    :round(:up),
    :start_at(5),
    :spread([1, 2, 3]),
    :skip,
    :scale(9),
    :start_at(7),
  ]
  for action in added { plan.add_clause(action, :everyone) }
  expect plan.clauses.map(clause => clause.id) == [4, 2, 6, 5, 3, 1]
}

test "a change to a clause that has gone changes no other" {
  var plan = Plan { clauses: [Clause { id: 1, action: :skip }, Clause { id: 2, action: :skip }] }
  plan.remove_clause(1)
  plan.change_clause(1, clause => clause.is_on = false)
  expect plan.clauses == [Clause { id: 2, action: :skip }]
}
