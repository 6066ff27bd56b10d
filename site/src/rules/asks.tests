const listed = Figures { listed: [10, 25, 50, 100, 250] }

test "amounts are put in order, to the nearest dollar" {
  expect separate([80.50, 20.49, 33], 5, listed) == [20, 33, 81]
}

test "a tie moves up to the next friendly figure, and may push the next amount along" {
  expect separate([25, 25, 200], 5, listed) == [25, 50, 200]
  expect separate([25, 25, 50], 5, listed) == [25, 50, 100]
  expect separate([250, 250, 250], 5, listed) == [250, 500, 1000]
}

test "amounts that differ only in cents tie, and an unfriendly one stays if it's first" {
  expect separate([26.49, 25.50, 26], 5, listed) == [26, 50, 100]
  expect separate([26, 26, 26], 5, Figures { listed: [] }) == [26, 52, 104]
}

test "amounts that are already apart stay, however far, even after a tie" {
  expect separate([10, 400, 9000], 5, listed) == [10, 400, 9000]
  expect separate([100, 100, 9000], 5, listed) == [100, 200, 9000]
}

test "nothing is under the smallest amount" {
  expect separate([0, 3, 40], 7, listed) == [7, 10, 40]
}

fn fitted(room: Usd, fallback: Fallback) -> List<Int> {
  fit([50, 200, 300], room, 20, listed, fallback)
}

test "an amount may fill the room exactly" (fallback: Fallback) {
  expect fitted(300, fallback) == [50, 200, 300]
}

test "an amount that's a cent too large gives way" {
  expect fitted(299.99, :friendly) == [50, 200, 250]
  expect fitted(299.99, :all_room) == [50, 200, 299]
  expect fitted(299.99, :nothing) == [50, 200]
}

test "a figure may go between those that were kept, and none is added twice" {
  expect fitted(240, :friendly) == [50, 100, 200]
  expect fitted(200.75, :all_room) == [50, 100, 200]
  expect fitted(100.75, :all_room) == [25, 50, 100]
}

test "a card is filled as far down as the smallest amount, and no further" {
  expect fitted(49, :friendly) == [20, 25]
  expect fitted(20, :all_room) == [20]
  expect fitted(24, :friendly) == [20]
  expect fitted(19.99, :friendly) == []
  expect fitted(19.99, :all_room) == []
}

test "a large giver with $120 of room is asked for three amounts" {
  expect fit([500, 750, 1000], 120, 20, listed, :friendly) == [25, 50, 100]
  expect fit([500, 750, 1000], 120, 20, listed, :all_room) == [50, 100, 120]
}

test "multiples of $500 fill a card too" {
  expect fit([2000, 3000, 5000], 1499.99, 20, listed, :friendly) == [250, 500, 1000]
}

test "someone at or past the limit is asked for nothing" (fallback: Fallback) {
  expect fitted(0, fallback) == []
  expect fitted(-700, fallback) == []
}
