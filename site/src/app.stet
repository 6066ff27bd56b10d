import icons { Icon }
import widgets/toasts
import ./desk
import ./views/clause_list { ClauseList }
import ./views/final_steps { FinalSteps }
import ./views/friendly_figures { FriendlyFigures }
import ./views/limit_field { LimitField }
import ./views/supporter_sheet { SupporterSheet }
import ./views/supporter_table { SupporterTable }

view Page() {
  <div class="desk">
    <header class="masthead">
      <Icon name={icons.mail_open}/>
      <hgroup>
        <h1>"Three Asks"</h1>
        <p>"Sensible amounts for every letter, and never a cent past the limit."</p>
      </hgroup>
    </header>
    <main>
      <div class="rules">
        <LimitField/>
        <ClauseList/>
        <FinalSteps/>
        <FriendlyFigures/>
      </div>
      <div class="results">
        <SupporterTable/>
      </div>
    </main>
    if desk.is_sheet_open and desk.followed is some(entry) { <SupporterSheet entry={entry}/> }
    <toasts.ToastList/>
  </div>
}
