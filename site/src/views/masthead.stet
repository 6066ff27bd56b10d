import browser
import icons { Icon }
import widgets/toasts
import ../desk
import ../rules/mail_merge
import ../rules/money { usd_text }
import ./download_gate { DownloadGate }
import ./history_buttons { HistoryButtons }

pub view Masthead() {
  <header class="masthead">
    <Icon name={icons.mail_open}/>
    <hgroup>
      <h1>"Three Asks"</h1>
      <p>"Sensible amounts for every letter, and never a cent past the limit."</p>
    </hgroup>
    <div class="row">
      <HistoryButtons/>
      <button class="ghost" on.click={replace_supporters()}>
        <Icon name={icons.shuffle}/> "New supporters"
      </button>
      <DownloadGate>
        <button
          type="button"
          class="primary"
          disabled={desk.totals.letters == 0}
          on.click={download()}
        >
          <Icon name={icons.download}/> "Download for mail merge"
        </button>
      </DownloadGate>
    </div>
  </header>
}

action replace_supporters() {
  skip if running

  if not await desk.may_replace_supporters("new supporters") { return }
  seed = Random.below(1_000_000)
  desk.change(it => it.make_up_supporters(seed))
}

fn download() {
  if not download_gate.check_fields() { return }

  Files.download(File([mail_merge.csv_text(desk.newest())], "suggested-amounts.csv"))
  letters = desk.totals.letters.with_noun("letter", "letters")
  toasts.show("The file has {letters}, under a limit of {usd_text(desk.plan.limit)}.")
}
