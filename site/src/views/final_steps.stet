// The settings for what happens after the clauses.
import icons { Icon }
import ../desk
import ../rules/asks { Fallback }

table fallback_text(fallback: Fallback) -> Str {
  :friendly => "Fill the card with friendly figures"
  :all_room => "Offer all the room, then friendly figures"
  :nothing  => "Just leave it out"
}

pub view FinalSteps() {
  <section class="panel" aria-label="Always last">
    <header><h2>"Always last"</h2> <Icon name={icons.lock}/></header>
    <p class="hint">
      "Whatever the clauses say, the amounts are put in order. A tie moves up to the next friendly "
      "figure or to double the amount before it, whichever is less. Anything past the limit comes out."
    </p>
    <label>
      "When an amount doesn't fit"
      <select value={desk.plan.fallback} on.change={desk.change(it => it.plan.fallback = value)}>
        for choice in Fallback.all {
          <option value={choice.name}>{fallback_text(choice)}</option>
        }
      </select>
    </label>
    <label>
      "Smallest amount to ask for, in dollars"
      <input
        form="mailing"
        inputmode="numeric"
        value={desk.plan.smallest}
        on.change={desk.change(it => it.plan.smallest = value)}
      />
    </label>
  </section>
}
