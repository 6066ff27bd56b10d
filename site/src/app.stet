import widgets/dialog
import widgets/toasts
import widgets/tooltips
import ./desk
import ./rules/spread { Band }
import ./typing
import ./undo_keys
import ./views/charts { Charts }
import ./views/clause_list { ClauseList }
import ./views/final_steps { FinalSteps }
import ./views/friendly_figures { FriendlyFigures }
import ./views/limit_field { LimitField }
import ./views/list_guide { ListGuide }
import ./views/masthead { Masthead }
import ./views/my_list { MyList }
import ./views/summary { Summary }
import ./views/supporter_sheet { SupporterSheet }
import ./views/supporter_table { SupporterTable }

// A file comes only from the two views that have a button for one.
claim never uses Files.download except [Masthead, ListGuide]

view Page() {
  // The range that was picked in the chart, to which the table is narrowed.
  var band: Band? = none

  <div
    class="desk"
    on.mount={
      typing.watch_fields()
      undo_keys.confine_browser_undo()
    }
    on.keydown={undo_keys.handle(event)}
  >
    <Masthead/>
    <main>
      <div class="rules">
        if desk.is_unreadable {
          <p class="alert warning" role="alert">
            "Your saved work couldn't be read, so this is the sample. Check the limit."
          </p>
        }
        <LimitField/>
        <ClauseList/>
        <FinalSteps/>
        <FriendlyFigures/>
      </div>
      <div class="results">
        <MyList/>
        <Summary/>
        <Charts band={edit @band}/>
        <SupporterTable band={edit @band}/>
      </div>
    </main>
    if desk.is_sheet_open and desk.followed is some(entry) { <SupporterSheet entry={entry}/> }
    <dialog.ConfirmDialog/>
    <toasts.ToastList/>
    <tooltips.Tooltips/>
  </div>
}
