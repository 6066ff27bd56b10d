import fields
import icons { Icon }
import extra/data_table { FilterOption, column }
import ../desk
import ../rules/campaign { Entry }
import ../rules/money { Usd, usd_text }
import ../rules/spread { Band }
import ../rules/suggestion { Outcome }
import ./amounts { Amounts, OutcomeMark }

data Row {
  id: Int,
  name: Text,
  code: Text,
  kept: Usd,
  pledged: Usd,
  room: Usd,
  amounts: List<Int>,
  highest: Int?,
  outcome: Outcome,
}

Row is fields.Fields

fn row_for(entry: Entry) -> Row {
  Row {
    id: entry.supporter.id,
    name: entry.supporter.name,
    code: entry.supporter.code,
    kept: entry.supporter.kept(),
    pledged: entry.supporter.pledged(),
    room: entry.suggestion.room,
    amounts: entry.suggestion.amounts,
    highest: entry.suggestion.amounts.last(),
    outcome: entry.suggestion.outcome(),
  }
}

const columns = [
  column("name", "Supporter", also_shows: ["code"]),
  column("kept", "Net gifts", cell_class: "wide-only", searchable: false),
  column("pledged", "Pledged", cell_class: "wide-only", searchable: false),
  column("room", "Room left", searchable: false),
  column("highest", "Suggested", searchable: false),
  column(
    "outcome",
    "Outcome",
    options: Outcome.all.map(it => FilterOption { value: it.name, label: it.label }),
    cell_class: "card-top",
    searchable: false,
  ),
]

fn is_listed(entry: Entry, band: Band?) -> Bool {
  chosen = band else return true
  entry.suggestion.amounts.any(amount => chosen.holds(amount))
}

pub view SupporterTable(edit band: Band?) {
  live rows = desk.entries.filter(entry => is_listed(entry, @band)).map(row_for)
  live table = data_table.table(@rows, row => "{row.id}", columns)

  // The table does this itself for its search and filter, but it knows nothing of the range.
  task show_first_page {
    restart on @band

    @table.show(@table.shown_query.with_page(1))
  }

  <section class="panel supporters" aria-label="Supporters">
    <header>
      <h2>"Supporters"</h2>
      if @band is some(chosen) {
        <button
          aria-label="Show every range, and not just {chosen.label()}"
          on.click={@band = none}
        >
          {chosen.label()} <Icon name={icons.x}/>
        </button>
      }
      <data_table.Search table={@table} label="Find a supporter"/>
      <data_table.Filter table={@table} field="outcome"/>
    </header>
    <p class="hint">
      if not desk.has_own_list { "They're all made up. " }
      "Pick one to see the working."
    </p>
    <data_table.Table
      table={@table}
      label="Suggested amounts"
      empty="Nobody is asked for an amount in this range."
    >
      view cell(row, field) { <Cell row={row} field={field}/> }
    </data_table.Table>
    <data_table.Footer table={@table}/>
  </section>
}

view Cell(row: Row, field: Str) {
  match field {
    "name" => {
      <button class="link row-link" on.click={desk.open_sheet(row.id)}>{row.name}</button>
      if row.code != "" { <small class="code muted">"ID {row.code}"</small> }
    }
    "kept" => <span class.muted={row.kept == 0}>{usd_text(row.kept)}</span>
    "pledged" => <span class.muted={row.pledged == 0}>{usd_text(row.pledged)}</span>
    "room" => <span class.danger={row.room < 0}>{usd_text(row.room)}</span>
    "highest" => <Amounts amounts={row.amounts}/>
    else => <OutcomeMark outcome={row.outcome}/>
  }
}
