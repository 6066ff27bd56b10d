// Picks the supporter whose amounts are shown under each clause.
import text_search
import widgets/combobox { Combobox }
import ../desk
import ../rules/campaign { Entry }
import ./amounts { Amounts }

pub view FollowPicker(entry: Entry) {
  var typed = ""

  live matches = desk.entries
    .filter(other => text_search.contains(other.supporter.name, @typed))
    .map(other => (other.supporter.id, other.supporter.name))

  <div class="following">
    <p>
      "Following "
      <button
        class="link"
        aria-label="Open the working for {entry.supporter.name}"
        on.click={desk.open_sheet(entry.supporter.id)}
      >
        {entry.supporter.name}
      </button>
      " through each clause"
    </p>
    <Amounts amounts={entry.suggestion.amounts}/>
    <Combobox
      aria-label="Follow someone else"
      placeholder="Someone else…"
      mode={:auto_highlight}
      text={@typed}
      options={@matches}
      on.input={@typed = value}
      on.pick={
        desk.follow(value.0)
        @typed = ""
      }
    >
      view row(person) { {person.1} }
    </Combobox>
  </div>
}
