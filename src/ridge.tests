import ./asking { house, house_with, line_of, list_for, shop }

const corrugated = Stock.typical(:corrugated)

test "a piece is added only when the last one falls short, laps included" {
  expect [1, 2000, 2001, 3850, 3851].map(ridge => Int(caps([ridge], corrugated).count))
    == [1, 1, 2, 2, 3]
}

test "what's left of one ridge's last piece isn't counted on for another" {
  expect caps([100, 100, 2100], corrugated) == Lot { count: 4, length: 2000 }
}

// Each hip is 5,500 mm and takes three pieces. The ridge between them is 2,000 mm.
test "a list's ridge pieces cover the ridge and the hips, and fit on the truck" {
  (changes, pieces) = each(
    ("shape=mono", "none"),
    ("shape=hip", "13x2000"),
    ("shape=hip endlap=300", "17x2000"),
    ("cap=5000 truck=3000", "4x3000"),
  )

  expect line_of(list_for(house_with(changes)), "ridge") == "ridge {pieces}"
}

test "a square hip roof has no ridge, but a ridge of 1 mm takes a piece" {
  (length, pieces) = each((6000, "12x2000"), (6001, "13x2000"))
  expect line_of(list_for(house_with("shape=hip length={length}")), "ridge") == "ridge {pieces}"
}

test "ridge pieces needn't be a sold length" {
  expect line_of(list_for("{house} {shop} cap=4700"), "ridge") == "ridge 2x4700"

  list = list_for("{house} {shop} cap=5000 truck=4000")
  expect line_of(list, "sheets") == "sheets 24x2500 24x2000"
  expect line_of(list, "ridge") == "ridge 3x4000"
}
