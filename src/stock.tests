expect Stock.typical(:corrugated).cover() == 760
expect Stock.typical(:box).cover() == 1000

test "a wider side lap costs whole ribs" {
  expect Stock { ..Stock.typical(:box), side_lap: 70 }.cover() == 1000
  expect Stock { ..Stock.typical(:box), side_lap: 71 }.cover() == 750
}

test "a sheet may cover just one rib" {
  expect Stock { ..Stock.typical(:corrugated), width: 500, rib: 400, side_lap: 100 }.cover() == 400
}

test "the longest sheet is the last step that both the mill and the truck allow" {
  (mill, truck, expected) = each(
    (Mill { shortest: 2000, step: 500, longest: 3000 }, 6000, 3000),
    (Mill { shortest: 2000, step: 500, longest: 3499 }, 6000, 3000),
    (Mill { shortest: 2000, step: 500, longest: 5000 }, 4499, 4000),
    (Mill { shortest: 2000, step: 500 }, 4500, 4500),
    (Mill { shortest: 1050, step: 100 }, 30_000, 29_950),
    (Mill { shortest: 6000, step: 500 }, 6000, 6000),
  )

  expect Stock { ..Stock.typical(:box), truck, mill }.longest_sheet() == expected
}

expect Stock { ..Stock.typical(:box), truck: 4499 }.longest_sheet() == 4499
