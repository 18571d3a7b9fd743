expect Stock.typical(:corrugated).cover() == 760
expect Stock.typical(:box).cover() == 1000

test "a wider side lap costs whole ribs" {
  expect Stock { ..Stock.typical(:box), side_lap: 70 }.cover() == 1000
  expect Stock { ..Stock.typical(:box), side_lap: 71 }.cover() == 750
}
