import widgets/combobox { MultiSelect, Option }
import ../desk
import ../rules/figures { large_step }
import ../rules/money { Dollars, dollars_text, read_dollars }

pub view FriendlyFigures() {
  var typed = ""

  // What's typed is offered as the one option. With `allows_custom`, 1,250 would be two figures.
  live offered: List<Option> = if read_dollars(@typed) is some(figure) {
    [option_for(figure)]
  } else {
    []
  }

  <section class="panel figures">
    <h2>"Friendly figures"</h2>
    <MultiSelect
      aria-label="Add a friendly figure"
      placeholder="Add…"
      chosen={desk.plan.figures.listed.map(option_for)}
      options={@offered}
      no_options="Type a new figure in whole dollars."
      on.search={@typed = value}
      on.change={choose(value)}
    />
    <p class="hint">
      "Every multiple of {dollars_text(large_step)} counts as friendly too. The smallest amount "
      "counts only for filling a card."
    </p>
  </section>
}

fn option_for(figure: Dollars) -> Option {
  Option { value: "{figure}", label: dollars_text(figure) }
}

// Only what was added or removed here is changed, since another tab may have changed the rest.
fn choose(options: [Option]) {
  chosen = options.filter_map(option => read_dollars(option.value))
  added = chosen.filter(figure => not desk.plan.figures.listed.has(figure))
  removed = desk.plan.figures.listed.filter(figure => not chosen.has(figure))
  desk.change(it => {
    others =
      it.plan.figures.listed.filter(figure => not added.has(figure) and not removed.has(figure))
    it.plan.figures.listed = (others + added).sorted()
  })
}
