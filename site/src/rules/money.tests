test read_usd {
  "1250"      => 1250
  "1,250.50"  => 1250.50
  "$1,250.50" => 1250.50
  "12.5"      => 12.50
  "0.05"      => 0.05
  "$0"        => 0
  "1,000,000" => 1_000_000
}

test "money that's written any other way is refused" {
  for text in [
    "", "$", "-25", "+25", "(25)", "$-25", "$ 25", "$$25", "25$", "€25", "12,50", "0,125", "1,2500",
    ",250", "1.250,50", "1 250", "10.005", "10.500", "10.", ".50", "1.-5", "1.2.3", "1e3",
    "92233720368547758.08", "99999999999999999999",
  ] {
    expect read_usd(text) is none
  }
}

test "any sum reads back, as the page or a spreadsheet writes it" (cents: u32) {
  sum = Usd.units(cents)
  expect read_usd(usd_text(sum)) == sum and read_usd("{sum}") == sum
}
