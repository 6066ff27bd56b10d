import icons { Icon }
import extra/sortable { Sortable }
import widgets/menus
import ../desk
import ../rules/clause { Action, Audience }
import ../rules/presets { Preset }
import ./clause_card { ClauseCard }
import ./follow_picker { FollowPicker }

table NewClause | label: Str                  | action: Action           | audience: Audience {
  skip          | "Skip recent givers"        | :skip                    | :recent(30)
  start_from    | "Start from a past gift"    | :start_from(:latest)     | :everyone
  start_at      | "Start at a set amount"     | :start_at(25)            | :no_gift
  scale         | "Scale up or down"          | :scale(125)              | :everyone
  spread        | "Spread the three apart"    | :spread([100, 150, 200]) | :everyone
  round         | "Round to friendly figures" | :round(:nearest)         | :everyone
}

pub view ClauseList() {
  <section class="panel clauses" aria-label="Clauses" tabindex="-1">
    <header>
      <h2>"Clauses"</h2>
      <PresetMenu/>
      <AddMenu/>
    </header>
    if desk.plan.clauses.is_empty() {
      <p class="empty">
        "With no clauses, everyone begins at the smallest amount. Add one to start from their gifts."
      </p>
    } else {
      <p class="hint">
        "They run from the top, each on the amounts that the one before left. Drag one to move it."
      </p>
    }
    if desk.followed is some(entry) { <FollowPicker entry={entry}/> }
    <Sortable
      items={desk.plan.clauses}
      id={clause => clause.id}
      name={clause => clause.sentence()}
      label="Clauses in order"
      by_handle_only={true}
      on.move={desk.change(it => value.apply(edit it.plan.clauses, clause => clause.id))}
    >
      view row(clause) { <ClauseCard clause={clause}/> }
    </Sortable>
  </section>
}

// The new clause may land out of sight, so it's given the focus.
fn add(choice: NewClause) {
  id = desk.plan.next_clause_id()
  desk.change(it => it.plan.add_clause(choice.action, choice.audience))
  Window.focus("clause-{id}")
}

view AddMenu() {
  <menus.Menu class="small">
    view label() { <Icon name={icons.plus}/> "Add a clause" }
    for choice in NewClause.all {
      <menus.MenuItem on.click={add(choice)}>{choice.label}</menus.MenuItem>
    }
  </menus.Menu>
}

view PresetMenu() {
  <menus.Menu class="small ghost">
    view label() { "Presets" <Icon name={icons.chevron_down}/> }
    for preset in Preset.all {
      <menus.MenuItem
        aria-label={preset.label}
        on.click={desk.change(it => it.plan.clauses = preset.clauses())}
      >
        <span class="preset">{preset.label} <small>{preset.detail}</small></span>
      </menus.MenuItem>
    }
  </menus.Menu>
}
