// Small parts that show a suggestion in the same way wherever it appears.
import ../rules/money { dollars_text }
import ../rules/suggestion { Outcome }

pub const ordinals: List<Text> = ["First", "Second", "Third"]

pub view Amounts(amounts: [Int]) {
  <span class="amounts">
    for at, amount in amounts key at {
      <span class="amount rung-{at}">{dollars_text(amount)}</span>
      " "
    }
    if amounts.is_empty() { <span class="muted">"No letter"</span> }
  </span>
}

table tone(outcome: Outcome) -> Literal {
  :in_full => "success"
  :trimmed => "warning"
  :no_room => "danger"
  :skipped => "muted"
}

pub view OutcomeMark(outcome: Outcome) {
  <span class="status {tone(outcome)}">{outcome.label}</span>
}
