test "everyone has their own name and id, and nobody has kept too much" (seed: u8) {
  people = supporters(seed)
  expect Set.of(people.map(person => person.name)).size == 240
  expect Set.of(people.map(person => person.id)).size == 240
  expect people.all(person => person.kept() <= 1500)
}

test "a seed decides the list" {
  expect supporters(1) == supporters(1) and supporters(1) != supporters(2)
}

test "the first list has each kind of awkward case" {
  people = supporters(1)
  expect people.any(person => person.gifts.is_empty())
  expect people.any(person => person.gifts.any(gift => gift.kept() == 0))
  expect people.any(person => person.given() > 1500 and person.room(1500) == 0)
  expect people.any(person => person.kept() < 1500 and person.room(1500) < 0)
}
