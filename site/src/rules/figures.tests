const figures = Figures { listed: [100, 25, 50, 750] }

test "an amount is rounded each way" {
  expect figures.round(60, :nearest) == 50
  expect figures.round(50.01, :up) == 100
  expect figures.round(99.99, :down) == 50
}

test "halfway goes up" {
  expect figures.round(37.49, :nearest) == 25
  expect figures.round(37.50, :nearest) == 50
}

test "a friendly figure stays as it is" (rounding: Rounding) {
  expect figures.round(750, rounding) == 750
  expect figures.round(1500, rounding) == 1500
}

test "multiples of $500 fill in for the list" {
  expect figures.round(420, :nearest) == 500
  expect figures.above(750) == 1000
  expect Figures { listed: [] }.above(3) == 500
  expect figures.round(24, :down) == 0
}

test "no friendly figure is nearer than the nearest" (listed: List<u8>, cents: u16) {
  chosen = Figures { listed: listed.filter_map(figure => Dollars.of(figure)) }
  rounded = chosen.round(Usd.units(cents), :nearest)
  for other in chosen.listed.map(figure => Int(figure)) + [0, 500, 1000] {
    expect (rounded * 100 - cents).abs() <= (other * 100 - cents).abs()
  }
}
