import icons { Icon }
import widgets/toasts
import widgets/tooltips
import ./desk
import ./rules/spread { Band }
import ./views/charts { Charts }
import ./views/clause_list { ClauseList }
import ./views/final_steps { FinalSteps }
import ./views/friendly_figures { FriendlyFigures }
import ./views/limit_field { LimitField }
import ./views/summary { Summary }
import ./views/supporter_sheet { SupporterSheet }
import ./views/supporter_table { SupporterTable }

view Page() {
  // The range that was picked in the chart, to which the table is narrowed.
  var band: Band? = none

  <div class="desk">
    <header class="masthead">
      <Icon name={icons.mail_open}/>
      <hgroup>
        <h1>"Three Asks"</h1>
        <p>"Sensible amounts for every letter, and never a cent past the limit."</p>
      </hgroup>
    </header>
    <main>
      <div class="rules">
        <LimitField/>
        <ClauseList/>
        <FinalSteps/>
        <FriendlyFigures/>
      </div>
      <div class="results">
        <Summary/>
        <Charts band={edit @band}/>
        <SupporterTable band={edit @band}/>
      </div>
    </main>
    if desk.is_sheet_open and desk.followed is some(entry) { <SupporterSheet entry={entry}/> }
    <toasts.ToastList/>
    <tooltips.Tooltips/>
  </div>
}
