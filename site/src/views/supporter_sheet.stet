// One supporter's reply card, and the working behind it.
import icons { Icon }
import widgets/dialog
import widgets/tabs
import ../desk
import ../rules/campaign { Entry }
import ../rules/money { dollars_text, usd_text }
import ../rules/working
import ../undo_keys
import ./amounts { OutcomeMark }
import ./giving_record { GivingRecord }
import ./history_buttons { HistoryButtons }
import ./room_ledger { RoomLedger }

pub view SupporterSheet(entry: Entry) {
  <dialog.Sheet
    side={:right}
    class="working"
    aria-label={entry.supporter.name}
    on.close={desk.close_sheet()}
    on.keydown={undo_keys.handle(event)}
  >
    <div class="parts">
      <header>
        <h2>{entry.supporter.name}</h2>
        if entry.supporter.code != "" {
          <span class="code muted">"ID {entry.supporter.code}"</span>
        }
        <OutcomeMark outcome={entry.suggestion.outcome()}/>
        <div class="buttons">
          <HistoryButtons/>
          <button class="ghost icon" aria-label="Close" autofocus on.click={desk.close_sheet()}>
            <Icon name={icons.x}/>
          </button>
        </div>
      </header>
      if not entry.suggestion.amounts.is_empty() { <ReplyCard amounts={entry.suggestion.amounts}/> }
      <section>
        <h3>"Room under the limit"</h3>
        <RoomLedger entry={entry} limit={desk.plan.limit}/>
      </section>
      <Details entry={entry}/>
    </div>
  </dialog.Sheet>
}

table Detail | label: Str {
  steps      | "The working"
  record     | "Gifts and pledges"
}

view Details(entry: Entry) {
  var detail = Detail.steps

  <section>
    <tabs.Tabs
      id="details"
      aria-label="Details"
      items={Detail.all}
      selected={@detail}
      on.select={@detail = value}
    >
      view label(choice) { {choice.label} }
    </tabs.Tabs>
    <tabs.Panel id="details" class="detail">
      match @detail {
        :steps => <Steps steps={working.steps(desk.plan, entry.suggestion)}/>
        // New supporters reuse the ids, so the name and the loaded ID tell one person from another.
        :record => <GivingRecord
          key={(entry.supporter.name, entry.supporter.code)}
          person={entry.supporter}
        />
      }
    </tabs.Panel>
  </section>
}

view ReplyCard(amounts: [Int]) {
  <figure class="reply-card" aria-label="Reply card">
    <p><b>"Yes!"</b> " I'll help elect our next mayor with"</p>
    <ul>
      for amount in amounts { <li>{dollars_text(amount)}</li> }
    </ul>
  </figure>
}

view Steps(steps: [working.Step]) {
  <ol class="steps">
    for at, step in steps key at {
      <li class.idle={step.is_idle}>
        <div>"{step.title} " <small>"{step.note} "</small></div>
        <b>{step.amounts.map(usd_text).join(" · ")}</b>
      </li>
    }
  </ol>
}
