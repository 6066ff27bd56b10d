// Loads the campaign's own supporters, and shows the figures to check them by.
import icons { Icon }
import locale
import uploads
import widgets/toasts
import ../desk
import ../rules/day { Day }
import ../rules/list_file
import ../rules/list_row { Problem }
import ../rules/money { usd_text }
import ../rules/roster
import ./list_guide { ListGuide }
import ./mailing_date { MailingDate }

const most_listed = 20

// What was wrong with the last file that was chosen.
var problems = List<Problem>()

action load_file(file: File) {
  queue if running

  @problems = []
  bytes = await Files.read_bytes(file) else {
    toasts.show("That file couldn't be opened, so nothing was changed.", kind: :error)
    return
  }

  contents = list_file.read(bytes) catch refusal {
    @problems = refusal.problems
    return
  }

  date = today() else {
    toasts.show("This device's date isn't from 2000 to 2099, so nothing was changed.", kind: :error)
    return
  }

  if await desk.may_replace_supporters(Files.name(file)) {
    desk.change(it => it.load(contents, date))
  }
}

fn today() -> Day? { Day.of(try locale.local_date(Clock.now())) }

pub view MyList() {
  <section class="panel my-list" aria-label="My list" tabindex="-1">
    <header>
      <h2>"My list"</h2>
      if desk.mailing_date is some(date) { <MailingDate date={date}/> }
      <uploads.FileButton
        accept=".csv,text/csv"
        multiple={false}
        on.files={for file in value { load_file(file) }}
      >
        <Icon name={icons.file_up}/> "Load my list"
      </uploads.FileButton>
    </header>
    if desk.is_unsaved and desk.has_own_list {
      <p class="alert warning" role="alert">
        "This browser couldn't save your list. You can still work and download, but a reload "
        "goes back to what was saved before."
      </p>
    }
    if not @problems.is_empty() { <Problems/> }
    if desk.has_own_list {
      <p class="hint">
        "Clauses count days back from the mailing date. It doesn't change anyone's room."
      </p>
      <Books/>
    }
    <ListGuide/>
  </section>
}

view Problems() {
  unlisted = @problems.size - most_listed

  <div class="problems" role="alert">
    <header>
      <b>
        "The file has {@problems.size.with_noun("problem", "problems")}, so nothing was loaded."
      </b>
      <button class="small" on.click={@problems = []}>"Dismiss"</button>
    </header>
    <ul>
      for at, problem in @problems[..min(@problems.size, most_listed)] key at {
        <li>
          <b>
            "Row {problem.row}" if problem.column is some(column) { ", {column.heading}" } ":"
          </b>
          " {problem.text}"
        </li>
      }
    </ul>
    if unlisted > 0 {
      <p>"There {if unlisted == 1 { "is" } else { "are" }} {unlisted.with_commas()} more."</p>
    }
  </div>
}

view Books() {
  live books = roster.books(desk.supporters)
  live shared = roster.shared_names(desk.supporters)

  <dl class="books" role="status">
    <div><dt>"Supporters"</dt> <dd>{@books.supporters.with_commas()}</dd></div>
    <div><dt>"Gifts"</dt> <dd>{@books.gifts.with_commas()}</dd></div>
    <div><dt>"Given"</dt> <dd>{usd_text(@books.given)}</dd></div>
    <div><dt>"Refunded"</dt> <dd>{usd_text(@books.refunded)}</dd></div>
    <div><dt>"Pledged"</dt> <dd>{usd_text(@books.pledged)}</dd></div>
  </dl>
  if not desk.ignored_columns.is_empty() { <IgnoredColumns/> }
  if not @shared.is_empty() {
    <div class="shared">
      <p>
        "Different IDs share {if @shared.size == 1 { "this name" } else { "these names" }}. "
        "They stay separate people, each with the whole limit."
      </p>
      <ul tabindex="0" aria-label="Shared names">
        for entry in @shared { <li><b>{entry.name}</b> ": {entry.codes.join(", ")}"</li> }
      </ul>
    </div>
  }
}

view IgnoredColumns() {
  <div class="ignored" role="status">
    if desk.ignored_columns.size == 1 {
      <p>"This column was ignored. Nothing in it counts toward the limit."</p>
    } else {
      <p>"These columns were ignored. Nothing in them counts toward the limit."</p>
    }
    <ul tabindex="0" aria-label="Ignored columns">
      for column in desk.ignored_columns {
        <li>
          if column.heading == "" { "column {column.number}" } else { "“{column.heading}”" }
        </li>
      }
    </ul>
  </div>
}
