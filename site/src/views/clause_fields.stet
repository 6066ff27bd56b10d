// The two lines of a clause, which are sentences with fields in them.
import ../rules/clause { Action, Audience, Percent }
import ../rules/figures { Rounding }
import ../rules/supporter { Basis }
import ./amounts { ordinals }
import ./download_gate { GatedInput }

// Each kind of audience, as it is when it's first picked.
const audiences: List<Audience> = [
  :everyone, :recent(30), :lapsed(180), :no_gift, :one_gift, :repeat, :pledging, :major(250),
]

table choice_text(audience: Audience) -> Text {
  :everyone  => "everyone"
  :recent(_) => "recent givers"
  :lapsed(_) => "lapsed givers"
  :no_gift   => "those yet to give"
  :one_gift  => "one-time givers"
  :repeat    => "repeat givers"
  :pledging  => "those with a pledge"
  :major(_)  => "large givers"
}

// Every number in a clause is one of these. The class brings this file's styles to it.
view NumberField(...input) {<GatedInput class="number" inputmode="numeric" .../>}

// `number` is the clause's place in the list, which tells its fields from the other clauses'.
pub view ActionFields(action: Action, number: Int, on.change: Action) {
  <div class="sentence">
    match action {
      :start_from(basis) => {
        <b>"Start"</b> "from their"
        <select
          aria-label="Gift in clause {number}"
          value={basis}
          on.change={on.change(:start_from(value))}
        >
          for choice in Basis.all { <option value={choice.name}>"{choice.name} gift"</option> }
        </select>
      }
      :start_at(dollars) => {
        <b>"Start"</b> "at $"
        <NumberField
          aria-label="Dollars in clause {number}"
          value={dollars}
          on.change={on.change(:start_at(value))}
        />
      }
      :scale(percent) => {
        <b>"Scale"</b> "all three to"
        <NumberField
          aria-label="Percent in clause {number}"
          value={percent}
          on.change={on.change(:scale(value))}
        />
        "%"
      }
      :spread(percents) => {
        <b>"Spread"</b> "to"
        for at, percent in percents key at {
          <NumberField
            aria-label="{ordinals[at]} percent in clause {number}"
            value={percent}
            on.change={on.change(:spread(replaced(percents, at, value)))}
          />
          "%"
        }
      }
      :round(rounding) => {
        <b>"Round"</b>
        <select
          aria-label="Rounding in clause {number}"
          value={rounding}
          on.change={on.change(:round(value))}
        >
          for choice in Rounding.all { <option value={choice.name}>{choice.phrase}</option> }
        </select>
        "friendly figure"
      }
      :skip => { <b>"Skip"</b> "this mailing" }
    }
  </div>
}

fn replaced(take percents: [Percent; 3], at: Int, percent: Percent) -> [Percent; 3] {
  percents[at] = percent
  percents
}

pub view AudienceFields(audience: Audience, number: Int, on.change: Audience) {
  fn pick(text: Str) {
    if audiences.first_where(it => choice_text(it) == text) is some(picked) { on.change(picked) }
  }

  <div class="sentence">
    "for"
    <select
      aria-label="Who clause {number} is for"
      value={choice_text(audience)}
      on.change={pick(value)}
    >
      for text in audiences.map(choice_text) { <option value={text}>{text}</option> }
    </select>
    match audience {
      :recent(days) => {
        "in the last"
        <NumberField
          aria-label="Days in clause {number}"
          value={days}
          on.change={on.change(:recent(value))}
        />
        "days"
      }
      :lapsed(days) => {
        "quiet over"
        <NumberField
          aria-label="Days in clause {number}"
          value={days}
          on.change={on.change(:lapsed(value))}
        />
        "days"
      }
      :major(least) => {
        "with a gift of $"
        <NumberField
          aria-label="Least gift in clause {number}"
          value={least}
          on.change={on.change(:major(value))}
        />
        "+"
      }
      else => {}
    }
  </div>
}
