import ./people { giver, newcomer }
import ./plan { Plan }
import ./suggestion { suggest }
import ./supporter { Supporter }

fn amounts(preset: Preset, person: Supporter) -> List<Int> {
  suggest(Plan { clauses: preset.clauses() }, person).amounts
}

test "each preset does what it says" {
  person = giver([40, 100, 50], days_ago: 150)
  expect amounts(:steady, person) == [50, 75, 150]
  expect amounts(:stretch, person) == [150, 250, 500]
  expect amounts(:win_back, person) == [20, 35, 50]
  expect amounts(:steady, newcomer()) == [25, 35, 75]
  expect amounts(:win_back, newcomer()) == []
}
