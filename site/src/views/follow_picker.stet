// Picks the supporter whose amounts are shown under each clause.
import text_search
import widgets/combobox { Combobox }
import ../desk
import ../rules/campaign { Entry }
import ../rules/supporter { Supporter }
import ./amounts { Amounts }

// In a loaded list, two people may share a name.
fn label(person: Supporter) -> Text {
  if person.code == "" { person.name } else { "{person.name} ({person.code})" }
}

pub view FollowPicker(entry: Entry) {
  var typed = ""

  live matches = desk.entries
    .map(other => (other.supporter.id, label(other.supporter)))
    .filter(option => text_search.contains(option.1, @typed))

  <div class="following">
    <p>
      "Following "
      <button
        class="link"
        aria-label="Open the working for {entry.supporter.name}"
        on.click={desk.open_sheet(entry.supporter.id)}
      >
        {entry.supporter.name}
      </button>
      " through each clause"
    </p>
    <Amounts amounts={entry.suggestion.amounts}/>
    <Combobox
      aria-label="Follow someone else"
      placeholder="Someone else…"
      data-search-box=""
      mode={:auto_highlight}
      text={@typed}
      options={@matches}
      on.input={@typed = value}
      on.pick={
        desk.follow(value.0)
        @typed = ""
      }
    >
      view row(person) { {person.1} }
    </Combobox>
  </div>
}
