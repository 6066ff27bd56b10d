import ./asks { Fallback }
import ./clause { Clause }
import ./figures { Figures }
import ./money { Amount }
import ./people { giver, maya, newcomer }
import ./presets { Preset }
import ./random_campaigns { random_campaign }

const usual = Plan {
  limit: 1000,
  clauses: [
    Clause { id: 1, action: :start_from(:largest) },
    Clause { id: 2, action: :scale(50), audience: :pledging },
    Clause { id: 3, action: :spread([100, 160, 300]) },
    Clause { id: 4, action: :round(:nearest) },
    Clause { id: 5, action: :skip, audience: :recent(30) },
  ],
}

test "the clauses run from the top, and the limit comes last" {
  expect suggest(usual, maya()) == Suggestion {
    effects: [
      :amounts([300, 300, 300]),
      :amounts([150, 150, 150]),
      :amounts([150, 240, 450]),
      :amounts([150, 250, 500]),
      :not_for_them,
    ],
    room: 419.50,
    wanted: [150, 250, 500],
    fitted: [150, 250, 350],
    amounts: [150, 250, 350],
  }
}

test "someone whom no clause starts begins at the smallest amount" {
  expect suggest(usual, newcomer()).amounts == [10, 15, 35]
  expect suggest(Plan {}, maya()).amounts == [10, 15, 20]
}

test "amounts that are scaled out of all reach still leave a letter" {
  clauses = List.filled_by(12, id => Clause { id, action: :scale(1000) })
  suggested = suggest(Plan { limit: 1000, clauses }, giver([880]))
  expect suggested.wanted == [1_000_000_000, 1_000_000_500, 1_000_001_000]
  expect suggested.amounts == [50, 75, 100]
}

test "each outcome is told from the others" {
  expect suggest(usual, giver([100])).outcome() == :in_full
  expect suggest(usual, maya()).outcome() == :trimmed
  expect suggest(usual, giver([990.01])).outcome() == :no_room
  expect suggest(usual, giver([1000], days_ago: 30)).outcome() == :skipped
}

// The rules on the first screen.
const steady = Plan { clauses: Preset.steady.clauses() }

// The reply card of someone with this one gift.
fn card(plan: Plan, gift: Amount, fallback: Fallback = :friendly) -> List<Int> {
  suggest(Plan { ..plan, fallback }, giver([gift])).amounts
}

test "a card is filled from below the one amount that fits" {
  suggested = suggest(steady, giver([750]))
  expect suggested.wanted == [750, 1000, 2000] and suggested.outcome() == :trimmed
  expect card(steady, 750) == [350, 500, 750]
  expect card(steady, 750, :all_room) == [350, 500, 750]
  expect card(steady, 750, :nothing) == [750]
}

test "a card is filled when none of its amounts fits" {
  expect card(steady, 1379.50) == [50, 75, 100]
  expect card(steady, 1379.50, :all_room) == [75, 100, 120]
  expect card(steady, 1379.50, :nothing) == []
}

test "a third amount goes above the two that fit if it can, and otherwise below" {
  expect suggest(steady, giver([100])).wanted == [100, 150, 250]
  expect card(Plan { ..steady, limit: 330 }, 100) == [100, 150, 200]
  expect card(Plan { ..steady, limit: 270 }, 100) == [75, 100, 150]
  expect card(Plan { ..steady, limit: 270 }, 100, :all_room) == [100, 150, 170]
}

test "the smallest amount fills a card, though it isn't a friendly figure" {
  raised = Plan { ..steady, smallest: 110 }
  expect card(raised, 1340) == [110, 150]
  expect card(raised, 1380) == [110]
  expect card(raised, 1380, :all_room) == [110, 120]
  for fallback in Fallback.all { expect card(raised, 1390.01, fallback) == [] }
}

test "a tie doubles when the next friendly figure is far off" {
  sparse = Plan { ..steady, figures: Figures { listed: [25, 50, 100] } }
  expect card(sparse, 100) == [100, 200, 400]
  expect card(Plan { ..sparse, limit: 400 }, 100) == [50, 100, 200]
  expect card(Plan { ..steady, figures: Figures { listed: [] } }, 25) == [10, 20, 40]
}

test "a tie goes to the next friendly figure when that's nearer than double" {
  expect card(Plan {}, 25) == [10, 15, 20]
  expect card(Plan { smallest: 2 }, 25) == [2, 4, 5]
}

test "the featured amount goes by the room that's left once pledges and refunds are counted" {
  expect suggest(Plan { ..usual, featured: 419 }, maya()).amounts == [150, 250, 419]
  expect suggest(Plan { ..usual, featured: 420 }, maya()).amounts == [150, 250, 350]
}

test "the featured amount isn't a friendly figure, for rounding, ties or filling a card" {
  expect card(Plan { ..steady, featured: 27 }, 25) == [27, 35, 75]
  expect card(Plan { featured: 11 }, 25) == [11, 15, 20]
  expect card(Plan { ..steady, featured: 110 }, 1379.50) == [50, 75, 110]
}

test "someone with room for the featured amount, but for none of their own, still gets no letter" {
  expect card(Plan { ..steady, featured: 100 }, 1379.50, :nothing) == []
}

test "a featured amount changes at most one amount, and no outcome or who gets a letter" (
  seed: u32,
) {
  chosen = random_campaign(seed)
  for person in chosen.supporters {
    before = suggest(Plan { ..chosen.plan, featured: none }, person)
    after = suggest(chosen.plan, person)
    expect after.fitted == before.amounts and after.outcome() == before.outcome()
    expect after.amounts.is_empty() == before.amounts.is_empty()
    expect before.amounts.count(amount => not after.amounts.has(amount)) <= 1
    expect after.amounts.all(amount => before.amounts.has(amount) or amount == chosen.plan.featured)
  }
}

// The proofs say nothing of a call that panics, so this runs any plan at all.
test "whoever gives a suggested amount is still within the limit" (
  chosen: Plan,
  person: Supporter,
) {
  for amount in suggest(chosen, person).amounts {
    var after = copy person
    after.gifts.push(supporter.Gift { days_ago: 0, amount: Usd(amount) })
    expect after.room(chosen.limit) >= 0
  }
}
