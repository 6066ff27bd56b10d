import ./money { Amount }
import ./people { giver }
import ./presets { Preset }
import ./random_campaigns { random_campaign }
import ./suggestion { suggest }

const raised = Plan { clauses: Preset.steady.clauses(), smallest: 110 }

fn last_note(plan: Plan, suggestion: Suggestion) -> Text {
  steps(plan, suggestion).last()?.note else panic("there's always a first step")
}

fn note_for(plan: Plan, gift: Amount) -> Text { last_note(plan, suggest(plan, giver([gift]))) }

test "the working names what came out and what was added, wherever that went" {
  expect note_for(raised, 750)
    == "$1,000 and $2,000 don't fit in the $750 that's left, so $350 and $500 are offered instead."
}

test "the working says why a card is still short" {
  loss = "$1,500, $2,000 and $3,500 don't fit in the"
  no_figure = "No other friendly figure fits, from the smallest amount of $110 up."
  expect note_for(raised, 1390)
    == "{loss} $110 that's left, so $110 is offered instead. {no_figure}"
  expect note_for(Plan { ..raised, fallback: :all_room }, 1380)
    == "{loss} $120 that's left, so $110 and $120 are offered instead. {no_figure}"
  expect note_for(Plan { ..raised, fallback: :nothing }, 1380)
    == "{loss} $120 that's left. You chose to just leave out what doesn't fit."
  expect note_for(raised, 1390.01)
    == "{loss} $109.99 that's left. There's no room even for the smallest amount, $110."
}

test "any working names each amount that came or went, and explains just the short cards" (
  seed: u32,
) {
  chosen = random_campaign(seed)
  for entry in chosen.entries() {
    (wanted, card) = (entry.suggestion.wanted, entry.suggestion.fitted)
    if wanted.is_empty() { continue }

    note = steps(chosen.plan, entry.suggestion)[chosen.plan.clauses.size + 2].note
    words = note.replace(",", "").split(' ').list().map(word => Text(word))
    for amount in wanted + card {
      if wanted.has(amount) != card.has(amount) { expect words.has("${amount}") }
    }

    expect note.contains(". ") == (card.size < 3)
  }
}

test "the last step says what the featured amount did, or why it did nothing" {
  steady = Plan { clauses: Preset.steady.clauses(), featured: 250 }
  short = Plan { ..steady, fallback: :nothing }
  no_card = "They get no letter, so there's no card to put it on."
  expect note_for(steady, 100) == "$250 is already there."
  expect note_for(steady, 200) == "$250 took the place of $200."
  expect note_for(short, 750) == "$250 was added."
  expect note_for(steady, 1250.01)
    == "$250 doesn't fit in the $249.99 that's left, so it was left off."
  expect note_for(Plan { ..steady, smallest: 251 }, 100)
    == "$250 is under the smallest amount, $251, so it was left off."
  expect note_for(short, 1000) == no_card
  expect last_note(steady, suggest(steady, giver([100], days_ago: 3))) == no_card
}

test "a featured amount adds one step, which ends at the card, and changes no other" (seed: u32) {
  chosen = random_campaign(seed)
  with_one = Plan { ..chosen.plan, featured: chosen.plan.featured else 25 }
  without = Plan { ..chosen.plan, featured: none }
  for person in chosen.supporters {
    (before, after) = (suggest(without, person), suggest(with_one, person))
    var found = steps(with_one, after)
    last = found.pop() else panic("there's always a first step")
    expect found == steps(without, before)
    expect last.amounts == after.amounts.map(amount => Usd(amount))

    lost = before.amounts.filter(amount => not after.amounts.has(amount))
    expect last.note.cut_text(" took the place of ").1.map(rest => Text(rest))
      == lost.first().map(amount => "{dollars_text(amount)}.")
  }
}
