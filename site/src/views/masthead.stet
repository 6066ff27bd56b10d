import browser
import icons { Icon }
import widgets/toasts
import ../desk
import ../rules/mail_merge
import ../rules/money { usd_text }
import ./history_buttons { HistoryButtons }

pub view Masthead() {
  <header class="masthead">
    <Icon name={icons.mail_open}/>
    <hgroup>
      <h1>"Three Asks"</h1>
      <p>"Sensible amounts for every letter, and never a cent past the limit."</p>
    </hgroup>
    <div class="row">
      <HistoryButtons/>
      <button class="ghost" on.click={replace_supporters()}>
        <Icon name={icons.shuffle}/> "New supporters"
      </button>
      // The rules' numbers and the mailing date say `form="mailing"`, so one that's refused stops
      // the download. Enter in a field can send its form, so only the button's own press downloads.
      <form id="mailing">
        <button
          type="button"
          class="primary"
          disabled={desk.totals.letters == 0}
          on.click={download()}
        >
          <Icon name={icons.download}/> "Download for mail merge"
        </button>
      </form>
    </div>
  </header>
}

action replace_supporters() {
  skip if running

  if not await desk.may_replace_supporters("new supporters") { return }
  seed = Random.below(1_000_000)
  desk.change(it => it.make_up_supporters(seed))
}

fn download() {
  fields = document.get_element_by_id("mailing")?.as<HTMLFormElement>()
    else panic("the masthead draws that form")
  if not fields.report_validity() { return }

  Files.download(File([mail_merge.csv_text(desk.newest())], "suggested-amounts.csv"))
  letters = desk.totals.letters.with_noun("letter", "letters")
  toasts.show("The file has {letters}, under a limit of {usd_text(desk.plan.limit)}.")
}
