import ./money { Amount }
import ./people { giver }
import ./presets { Preset }
import ./random_campaigns { random_campaign }
import ./suggestion { suggest }

const raised = Plan { clauses: Preset.steady.clauses(), smallest: 110 }

fn last_note(plan: Plan, suggestion: Suggestion) -> Text {
  steps(plan, suggestion).last()?.note else panic("there's always a first step")
}

fn note_for(plan: Plan, gift: Amount) -> Text { last_note(plan, suggest(plan, giver([gift]))) }

test "the working names what came out and what was added, wherever that went" {
  expect note_for(raised, 750)
    == "$1,000 and $2,000 don't fit in the $750 that's left, so $350 and $500 are offered instead."
}

test "the working says why a card is still short" {
  loss = "$1,500, $2,000 and $3,500 don't fit in the"
  no_figure = "No other friendly figure fits, from the smallest amount of $110 up."
  expect note_for(raised, 1390)
    == "{loss} $110 that's left, so $110 is offered instead. {no_figure}"
  expect note_for(Plan { ..raised, fallback: :all_room }, 1380)
    == "{loss} $120 that's left, so $110 and $120 are offered instead. {no_figure}"
  expect note_for(Plan { ..raised, fallback: :nothing }, 1380)
    == "{loss} $120 that's left. You chose to just leave out what doesn't fit."
  expect note_for(raised, 1390.01)
    == "{loss} $109.99 that's left. There's no room even for the smallest amount, $110."
}

test "any working names each amount that came or went, and explains just the short cards" (
  seed: u32,
) {
  chosen = random_campaign(seed)
  for entry in chosen.entries() {
    (wanted, card) = (entry.suggestion.wanted, entry.suggestion.amounts)
    if wanted.is_empty() { continue }

    note = last_note(chosen.plan, entry.suggestion)
    words = note.replace(",", "").split(' ').list().map(word => Text(word))
    for amount in wanted + card {
      if wanted.has(amount) != card.has(amount) { expect words.has("${amount}") }
    }

    expect note.contains(". ") == (card.size < 3)
  }
}
