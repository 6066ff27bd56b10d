import ./people { giver, newcomer }
import ./plan { Plan }
import ./supporter { Supporter }

fn letters_for(plan: Plan, supporters: List<Supporter>) -> List<Text> {
  csv_text(Campaign { plan, supporters }).lines()[1..].map(line => Text(line))
}

test "with no letters, there are only the headings" {
  expect csv_text(Campaign { plan: Plan {}, supporters: [giver([1500])] })
    == "\u{feff}Name,Amount 1,Amount 2,Amount 3,Room left,Limit\r\n"
  expect letters_for(Plan {}, []).is_empty()
}

test "supporters who share a name each have their own row" {
  expect letters_for(Plan {}, [giver([1485.01]), giver([1490.01]), giver([1485]), giver([1480])])
    == [
      "Gil Reyes,10,,,14.99,1500.00",
      "Gil Reyes,10,15,,15.00,1500.00",
      "Gil Reyes,10,15,20,20.00,1500.00",
    ]
}

test "the largest amounts are plain digits" {
  expect letters_for(Plan { limit: 1_000_000, smallest: 999_499 }, [newcomer()])
    == ["Noor Haddad,999499,999500,1000000,1000000.00,1000000.00"]
}

test "a name can't shift the columns, or run as a formula" {
  names: List<Text> = [`Reyes, Gil "Junior"`, "=1+1", "Zoë"]
  text =
    csv_text(Campaign { plan: Plan {}, supporters: names.map(name => Supporter { id: 1, name }) })
  expect csv.rows(text, ',')[1..].map(row => row[..4].join("|"))
    == [`Reyes, Gil "Junior"|10|15|20`, "'=1+1|10|15|20", "Zoë|10|15|20"]
}
