const corrugated = Stock.typical(:corrugated)

test "a piece is added only when the last one falls short, laps included" {
  expect [1, 2000, 2001, 3850, 3851].map(ridge => Int(caps([ridge], corrugated).count))
    == [1, 1, 2, 2, 3]
}

test "what's left of one ridge's last piece isn't counted on for another" {
  expect caps([100, 100, 2100], corrugated) == Lot { count: 4, length: 2000 }
}
