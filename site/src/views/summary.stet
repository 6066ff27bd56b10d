import ../desk
import ../rules/money { dollars_text }
import ../rules/spread
import ../rules/suggestion { Outcome }
import ./amounts { OutcomeMark }

pub view Summary() {
  <dl class="panel summary">
    <div>
      <dt>"Letters to send"</dt> <dd>
        "{desk.totals.letters} " <small>"of {desk.entries.size}"</small>
      </dd>
    </div>
    for outcome in [Outcome.trimmed, Outcome.no_room, Outcome.skipped] {
      <div>
        <dt><OutcomeMark outcome={outcome}/></dt> <dd>
          "{spread.count_with(desk.entries, outcome)}"
        </dd>
      </div>
    }
    <div>
      <dt>"If every letter brought a gift"</dt>
      <dd>
        "{dollars_text(desk.totals.least)} " <small>"to"</small> " {dollars_text(desk.totals.most)}"
      </dd>
    </div>
  </dl>
}
