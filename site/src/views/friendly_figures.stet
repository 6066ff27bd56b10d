import widgets/combobox { MultiSelect, Option }
import ../desk
import ../rules/figures { large_step }
import ../rules/money { Dollars, dollars_text, read_dollars }

pub view FriendlyFigures() {
  var typed = ""

  // What's typed is offered as the one option. With `allows_custom`, 1,250 would be two figures.
  live offered: List<Option> = if read_dollars(@typed) is some(figure) {
    [option_for(figure)]
  } else {
    []
  }

  <section class="panel figures">
    <h2>"Friendly figures"</h2>
    <MultiSelect
      aria-label="Add a friendly figure"
      placeholder="Add…"
      chosen={desk.plan.figures.listed.map(option_for)}
      options={@offered}
      no_options="Type a new figure in whole dollars."
      on.search={@typed = value}
      on.change={choose(value)}
    />
    <p class="hint">"Every multiple of {dollars_text(large_step)} counts as friendly too."</p>
  </section>
}

fn option_for(figure: Dollars) -> Option {
  Option { value: "{figure}", label: dollars_text(figure) }
}

fn choose(options: [Option]) {
  listed = options.filter_map(option => read_dollars(option.value)).sorted()
  desk.change(it => it.plan.figures.listed = listed)
}
