import icons { Icon }
import ../desk
import ../rules/clause { Clause }
import ./clause_fields { ActionFields, AudienceFields }

pub view ClauseCard(clause: Clause) {
  place = desk.plan.clauses.find_where(other => other.id == clause.id) else return
  number = place + 1
  id = clause.id

  <div class="clause" class.off={not clause.is_on} role="group" aria-label="Clause {number}">
    <ActionFields
      action={clause.action}
      number={number}
      on.change={desk.change_clause(id, it => it.action = value)}
    />
    <AudienceFields
      audience={clause.audience}
      number={number}
      on.change={desk.change_clause(id, it => it.audience = value)}
    />
    <footer>
      <input
        type="checkbox"
        role="switch"
        aria-label="Use clause {number}"
        checked={clause.is_on}
        on.change={desk.change_clause(id, it => it.is_on = checked)}
      />
      if clause.is_on { <Reach place={place}/> } else { <span class="reach">"Switched off"</span> }
      <button
        class="ghost icon small"
        aria-label="Remove clause {number}"
        on.click={desk.change(it => it.plan.remove_clause(id))}
      >
        <Icon name={icons.trash_2}/>
      </button>
    </footer>
  </div>
}

view Reach(place: Int) {
  live count = desk.entries.count(entry => entry.suggestion.used_clause(place))

  if @count == 0 {
    <span class="reach unused">"Applies to nobody"</span>
  } else {
    <span class="reach">"Applies to {@count}"</span>
  }
}
