fn with_room(card: List<Int>, featured: Dollars) -> List<Int> { feature(card, featured, 1400, 10) }

test "a card that has the featured amount stays as it is" {
  for featured in [100, 150, 250] {
    expect with_room([100, 150, 250], featured) == [100, 150, 250]
  }

  expect with_room([100, 150], 150) == [100, 150]
}

test "it takes the place of the nearest of three, wherever that is" {
  expect with_room([100, 150, 250], 27) == [27, 150, 250]
  expect with_room([100, 150, 250], 126) == [100, 126, 250]
  expect with_room([100, 150, 250], 201) == [100, 150, 201]
  expect with_room([100, 150, 250], 1000) == [100, 150, 1000]
}

test "of two that are equally near, the smaller goes" {
  expect with_room([100, 150, 250], 125) == [125, 150, 250]
  expect with_room([100, 150, 250], 200) == [100, 200, 250]
}

test "a card of one or two gains it, in order" {
  expect with_room([200, 350], 199) == [199, 200, 350]
  expect with_room([200, 350], 250) == [200, 250, 350]
  expect with_room([200], 250) == [200, 250]
}

test "it may fill the room exactly, and is left off if it's a cent too large" {
  expect feature([25, 35, 75], 250, 250, 10) == [25, 35, 250]
  expect feature([25, 35, 75], 250, 249.99, 10) == [25, 35, 75]
  expect feature([25], 250, 249.99, 10) == [25]
}

test "it may be the smallest amount, and is left off if it's under that" {
  expect with_room([25, 35, 75], 10) == [10, 35, 75]
  expect with_room([25, 35, 75], 9) == [25, 35, 75]
  expect with_room([25], 9) == [25]
}

test "it doesn't make a letter" { expect with_room([], 250) == [] }
