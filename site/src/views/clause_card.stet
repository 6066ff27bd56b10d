import icons { Icon }
import ../desk
import ../rules/campaign { Entry }
import ../rules/clause { Clause }
import ../rules/money { usd_text }
import ./clause_fields { ActionFields, AudienceFields }

pub view ClauseCard(clause: Clause) {
  place = desk.plan.clauses.find_where(other => other.id == clause.id) else return
  number = place + 1

  <div
    id="clause-{clause.id}"
    tabindex="-1"
    class="clause"
    class.off={not clause.is_on}
    role="group"
    aria-label="Clause {number}"
  >
    <ActionFields
      action={clause.action}
      number={number}
      on.change={desk.change_clause(clause, it => it.action = value)}
    />
    <AudienceFields
      audience={clause.audience}
      number={number}
      on.change={desk.change_clause(clause, it => it.audience = value)}
    />
    <footer>
      <input
        type="checkbox"
        role="switch"
        aria-label="Use clause {number}"
        checked={clause.is_on}
        on.change={desk.change_clause(clause, it => it.is_on = checked)}
      />
      if clause.is_on { <Reach place={place}/> } else { <span class="reach">"Switched off"</span> }
      if desk.followed is some(entry) { <Trace entry={entry} place={place}/> }
      <button
        class="ghost icon small"
        aria-label="Remove clause {number}"
        on.click={desk.remove_clause(clause)}
      >
        <Icon name={icons.trash_2}/>
      </button>
    </footer>
  </div>
}

// What the clause at this place did for one supporter.
view Trace(entry: Entry, place: Int) {
  effect = entry.suggestion.effects.get(place) else return
  name = entry.supporter.name.cut(' ').0

  match effect {
    :amounts(draft) => <span class="trace used">{draft.map(usd_text).join(" · ")}</span>
    :skipped => <span class="trace used">"Skips {name}"</span>
    :not_for_them => <span class="trace">"Not for {name}"</span>
    :no_gift_to_use => <span class="trace">"{name} has no gift"</span>
    :switched_off => {}
  }
}

view Reach(place: Int) {
  live count = desk.entries.count(entry => entry.suggestion.used_clause(place))

  if @count == 0 {
    <span class="reach unused">"Applies to nobody"</span>
  } else {
    <span class="reach">"Applies to {@count}"</span>
  }
}
