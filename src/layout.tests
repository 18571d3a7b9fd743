// Each sheet is a meter wide, and covers 900 mm.
const meter_wide = Stock {
  profile: :corrugated,
  width: 1000,
  rib: 100,
  side_lap: 50,
  can_turn: true,
  truck: 3000,
}

fn rectangle(width: Int, height: Int) -> Face { Face { side: :front, width, height, inset: 0 } }

test "a column is added only when the last one falls short" {
  expect lay(rectangle(500, 2000), meter_wide).map(piece => piece.x) == [0]
  expect lay(rectangle(2800, 2000), meter_wide).map(piece => piece.x) == [0, 900, 1800]
  expect lay(rectangle(2801, 2000), meter_wide).map(piece => piece.x) == [0, 900, 1800, 2700]
}

fn courses(height: Int) -> List<(Int, Int)> {
  lay(rectangle(1000, height), meter_wide).map(piece => (piece.y, piece.length))
}

test "a slope that's too long for the truck is split into as few equal courses as will do" {
  expect courses(3000) == [(0, 3000)]
  expect courses(3001) == [(0, 1576), (1426, 1575)]
  expect courses(5850) == [(0, 3000), (2850, 3000)]
  expect courses(5851) == [(0, 2051), (1901, 2051), (3802, 2049)]
}

test "pieces on a hip are as long as their longer edge, and are cut along the hip" {
  triangle = Face { side: :left, width: 4000, height: 3000, inset: 2000 }
  expect lay(triangle, meter_wide).map(piece => (piece.length, piece.left, piece.right)) == [
    (1500, 0, 1500),
    (2850, 1350, 2850),
    (3000, 3300, 1800),
    (1950, 1950, 450),
    (600, 600, -900),
  ]
}

test "a piece that no hip crosses is square" {
  trapezoid = Face { side: :front, width: 4600, height: 2000, inset: 1800 }
  expect lay(trapezoid, meter_wide).map(piece => piece.is_square())
    == [false, false, true, false, false]
}

test "a rectangle takes a piece for each of its places" {
  face = rectangle(each(500, 1000, 1001, 2800, 2801), each(100, 3000, 3001, 5850, 5851, 20_000))
  expect lay(face, meter_wide).size == places(face, meter_wide)
}
