// The settings for what happens after the clauses.
import icons { Icon }
import ../desk
import ../rules/asks { Fallback }
import ../rules/money { dollars_text }
import ./download_gate { GatedInput }

table fallback_text(fallback: Fallback) -> Str {
  :friendly => "Fill the card with friendly figures"
  :all_room => "Offer all the room, then friendly figures"
  :nothing  => "Just leave it out"
}

pub view FinalSteps() {
  <section class="panel" aria-label="Always last">
    <header><h2>"Always last"</h2> <Icon name={icons.lock}/></header>
    <p class="hint">
      "Whatever the clauses say, the amounts are put in order. A tie moves up to the next friendly "
      "figure or to double the amount before it, whichever is less. Anything past the limit comes out."
    </p>
    <label>
      "When an amount doesn't fit"
      <select value={desk.plan.fallback} on.change={desk.change(it => it.plan.fallback = value)}>
        for choice in Fallback.all {
          <option value={choice.name}>{fallback_text(choice)}</option>
        }
      </select>
    </label>
    <label>
      "Smallest amount to ask for, in dollars"
      <GatedInput
        inputmode="numeric"
        value={desk.plan.smallest}
        on.change={desk.change(it => it.plan.smallest = value)}
      />
    </label>
    <label>
      "Featured amount, in dollars"
      <GatedInput
        inputmode="numeric"
        value={desk.plan.featured}
        on.change={desk.change(it => it.plan.featured = value)}
      />
    </label>
    <p class="hint">
      "It takes the place of a card's nearest amount, or joins a card of one or two. It's left off "
      "where it would pass the limit. Leave it blank for none."
    </p>
    if desk.plan.featured is some(featured) and featured < desk.plan.smallest {
      <p class="alert warning" role="status">
        "{dollars_text(featured)} is under the smallest amount, so it isn't on any card."
      </p>
    }
  </section>
}
