// A refused field still shows what was typed, while the cards follow its old value. So it has to
// stop the download, or the letters could go out under a limit that the page no longer shows. The
// browser checks all the fields of a form at once, so each such field joins the download's form.
import browser

const form_id = "mailing"

// Use this for every number in the rules, and anything else that's typed and shapes the letters.
// Give it a class if the caller's style sheet is to reach it.
pub view GatedInput(...input) {<input form={form_id} .../>}

// Enter in a field can send its form, so the button that goes in here mustn't be a submit button.
pub view DownloadGate(children: view()) {
  <form id={form_id}>children()</form>
}

// Returns whether every field is accepted. If one isn't, the browser moves there and shows why.
pub fn check_fields() -> Bool {
  form = document.get_element_by_id(form_id)?.as<HTMLFormElement>()
    else panic("the masthead draws that form")
  form.report_validity()
}
