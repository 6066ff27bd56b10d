import ./files { loaded, small_download, small_file }
import ./model { expected_lines }
import ./people { giver, newcomer }
import ./plan { Plan }
import ./random_campaigns { random_campaign }
import ./suggestion { Outcome }
import ./supporter { Supporter }

fn letters_for(plan: Plan, supporters: List<Supporter>) -> List<Text> {
  csv_text(Campaign { plan, supporters }).lines()[1..].map(line => Text(line))
}

test "with no letters, there are only the headings" {
  expect csv_text(Campaign { plan: Plan {}, supporters: [giver([1500])] })
    == "\u{feff}Name,Amount 1,Amount 2,Amount 3,Room left,Limit\r\n"
  expect letters_for(Plan {}, []).is_empty()
}

test "supporters who share a name each have their own row" {
  expect letters_for(Plan {}, [giver([1485.01]), giver([1490.01]), giver([1485]), giver([1480])])
    == [
      "Gil Reyes,10,,,14.99,1500.00",
      "Gil Reyes,10,15,,15.00,1500.00",
      "Gil Reyes,10,15,20,20.00,1500.00",
    ]
}

test "the largest amounts are plain digits" {
  expect letters_for(Plan { limit: 1_000_000, smallest: 999_499 }, [newcomer()])
    == ["Noor Haddad,999499,999500,1000000,1000000.00,1000000.00"]
}

test "a name can't shift the columns, or run as a formula" {
  names: List<Text> = [`Reyes, Gil "Junior"`, "=1+1", "Zoë"]
  text =
    csv_text(Campaign { plan: Plan {}, supporters: names.map(name => Supporter { id: 1, name }) })
  expect csv.rows(text, ',')[1..].map(row => row[..4].join("|"))
    == [`Reyes, Gil "Junior"|10|15|20`, "'=1+1|10|15|20", "Zoë|10|15|20"]
}

test "the file agrees with the plain model" (seed: u32) {
  chosen = random_campaign(seed)
  expect letters_for(chosen.plan, chosen.supporters) == expected_lines(chosen)
}

test "the file agrees with the plain model at the ends of each range" (
  plan: Plan,
  person: Supporter,
) {
  supporters: List<Supporter> = [Supporter { ..person, name: "Gil Reyes" }]
  expect letters_for(plan, supporters) == expected_lines(Campaign { plan, supporters })
}

test "the random campaigns often have each outcome, and each number of amounts" {
  entries = List.filled_by(100, seed => random_campaign(seed)).flat_map(chosen => chosen.entries())
  for outcome in Outcome.all {
    expect entries.count(entry => entry.suggestion.outcome() == outcome) >= 30
  }

  for size in 0..=3 {
    expect entries.count(entry => entry.suggestion.amounts.size == size) >= 30
  }
}

test "the random campaigns often have each thing that a featured amount can do" {
  var counts = Map<Text, Int>()
  for seed in 0..200 {
    chosen = random_campaign(seed)
    featured = chosen.plan.featured else continue
    for entry in chosen.entries() {
      (before, after) = (entry.suggestion.fitted, entry.suggestion.amounts)
      if before.is_empty() { continue }

      kind = match after.find(featured) {
        none => if featured < chosen.plan.smallest { "too small" } else { "too large" }
        some(_) if after == before => "there already"
        some(_) if after.size > before.size => "added"
        some(at) => "replaced {at}"
      }

      counts.get_or_insert(kind, 0) += 1
    }
  }

  expect counts.size == 7 and counts.all((_, count) => count >= 10)
}

test "a loaded list's file ends with each ID and address" {
  expect csv_text(loaded(small_file)) == "\u{feff}{small_download.join("\r\n")}\r\n"
}

test "an ID or an address is as it was loaded, unless it would run as a formula" {
  for (given, written) in [
    ("007", "007"),
    ("1E5", "1E5"),
    ("3-4", "3-4"),
    ("123456789012345678", "123456789012345678"),
    ("TRUE", "TRUE"),
    ("'t Hof", "'t Hof"),
    ("4 Elm St\nApt 2", "4 Elm St\nApt 2"),
    ("=1+1", "'=1+1"),
    ("@SUM(A1)", "'@SUM(A1)"),
    ("+A1", "'+A1"),
    ("-A1", "'-A1"),
  ] {
    text = csv_text(loaded("ID,Name,Date,Amount,Address\n\"{given}\",Al,,,\"{given}\""))
    expect csv.rows(text, ',')[1][6..] == [written, written]
  }
}
