import random
import ./campaign { Campaign }
import ./day { on }
import ./files { loaded, small_file }
import ./list_file
import ./mail_merge { csv_text }
import ./random_campaigns { random_campaign }
import ./random_lists { expected_letters, random_date, random_file, random_records }

fn cards(chosen: Campaign) -> List<List<Int>> { chosen.entries().map(it => it.suggestion.amounts) }

test "rows with one ID are one supporter, with the first address that isn't blank" {
  people =
    loaded("{small_file}\n007,Ana Ruiz,,,,,,1 New St\n7,Ana Ruiz,,,,,,\nb2,Bo,,,,,,").supporters
  expect people.map(it => "{it.code}|{it.name}|{it.address}|{it.room(1500)}") == [
    "007|Ana Ruiz|9 Oak Rd|1300.00",
    "B2|Ben Cho|4 Elm St, Apt 2|150.00",
    "C3|Cy Dole||1460.00",
    "D4|Dee Park||1500.00",
    "E5|Ana Ruiz||1300.00",
    "7|Ana Ruiz||1500.00",
    "b2|Bo||1500.00",
  ]
  expect Set.of(people.map(it => it.id)).size == 7
}

test "the books add up the list" {
  expect books(loaded(small_file).supporters)
    == Books { supporters: 5, gifts: 5, given: 1440, refunded: 250, pledged: 600 }
}

test "a name that different IDs share is named once, in any letter case" {
  people = loaded("{small_file}\nF6,ANA RUIZ,,,,,,\nG7,Cy Dole,,,,,,\nH8,Cy Dolé,,,,,,").supporters
  expect shared_names(people) == [
    SharedName { name: "Ana Ruiz", codes: ["007", "E5", "F6"] },
    SharedName { name: "Cy Dole", codes: ["C3", "G7"] },
  ]
}

test "a day later, one giver is no longer recent and another has lapsed" {
  var chosen = loaded(small_file)
  expect cards(chosen) == [[100, 150, 250], [75, 100, 150], [], [25, 35, 75], [200, 350, 500]]
  chosen.move_mailing(on("2027-02-02"))
  expect cards(chosen)[2..] == [[35, 50, 100], [25, 35, 75], [150, 250, 350]]
}

test "the latest gift goes by its date, even after the mailing, and then by the lower row" {
  var chosen = loaded("""
     amount ,NAME,Notes,id,Date
    $50,Flo Marsh,,F6,2027-02-10
    $20,Flo Marsh,,F6,2027-02-10
    $100,Flo Marsh,,F6,2027-02-05
    """)
  chosen.plan.clauses[0].is_on = false
  chosen.plan.clauses[1].action = :start_from(:latest)
  expect chosen.supporters[0].gift_size(:latest) == 20
  expect chosen.entries()[0].suggestion.room == 1330 and cards(chosen) == [[20, 35, 50]]
}

test "another file keeps the rules and the mailing date" {
  var chosen = loaded("ID,Name,Date,Amount\n1,Al,,")
  chosen.load(list_file.read(small_file), on("2031-07-04"))
  expect chosen == loaded(small_file) and chosen.plan == campaign.sample().plan
}

test "any file's letters agree with the plain model, wherever the mailing is moved" (seed: u32) {
  var rng = random.new(seed), chosen = random_campaign(seed)
  records = random_records(edit rng)
  var mailing = random_date(edit rng)
  chosen.load(list_file.read(random_file(edit rng, records)), mailing)
  for _ in 0..3 {
    letters = csv_text(chosen).lines()[1..].map(line => Text(line))
    expect letters == expected_letters(chosen.plan, records, mailing)
    mailing = random_date(edit rng)
    chosen.move_mailing(mailing)
  }
}

test "neither the order of a file's rows nor the mailing date changes anyone's room" (seed: u32) {
  var rng = random.new(seed)
  var records = random_records(edit rng)
  rooms = List.filled_by(2, _ => {
    rng.shuffle(edit records)
    people = supporters(list_file.read(random_file(edit rng, records)).rows, random_date(edit rng))
    people.map(person => (person.code, person.room(1500))).sorted()
  })

  expect rooms[0] == rooms[1]
}
