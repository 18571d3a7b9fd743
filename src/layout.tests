import ./asking { all_cuts, ask, house, line_of, list_for, shop }
import ./stock { Mill }

// Each sheet is a meter wide, and covers 900 mm.
const meter_wide = Stock {
  profile: :corrugated,
  width: 1000,
  rib: 100,
  side_lap: 50,
  can_turn: true,
  truck: 3000,
}

fn rectangle(width: Int, height: Int) -> Face { Face { side: :front, width, height, inset: 0 } }

fn courses(height: Int, stock: Stock = meter_wide) -> List<(Int, Int)> {
  lay(rectangle(1000, height), stock).map(piece => (piece.y, piece.length))
}

const from_shop = Stock {
  ..meter_wide,
  truck: 6000,
  mill: Mill { shortest: 2000, step: 500, longest: 3000 },
}

// A slow model, which adds a course at a time and then a step at a time.
fn model_courses(height: Int, stock: Stock, mill: Mill) -> List<Int> {
  var longest: Int = mill.shortest
  while longest + mill.step <= min(mill.longest, stock.truck) { longest += mill.step }

  var lengths: List<Int> = [mill.shortest], needed = height
  while lengths.size * longest < needed {
    lengths.push(mill.shortest)
    needed += stock.end_lap
  }

  var total = lengths.sum(), next = 0
  while total < needed {
    lengths[next] += mill.step
    total += mill.step
    next = (next + 1) % lengths.size
  }

  lengths[lengths.size - 1] -= total - needed
  lengths
}

test "a column is added only when the last one falls short" {
  expect lay(rectangle(500, 2000), meter_wide).map(piece => piece.x) == [0]
  expect lay(rectangle(2800, 2000), meter_wide).map(piece => piece.x) == [0, 900, 1800]
  expect lay(rectangle(2801, 2000), meter_wide).map(piece => piece.x) == [0, 900, 1800, 2700]
}

test "a slope that's too long for the truck is split into as few equal courses as will do" {
  expect courses(3000) == [(0, 3000)]
  expect courses(3001) == [(0, 1576), (1426, 1575)]
  expect courses(5850) == [(0, 3000), (2850, 3000)]
  expect courses(5851) == [(0, 2051), (1901, 2051), (3802, 2049)]
}

test "courses are sold lengths, the longer ones are nearer the eave, and the top isn't rounded up" {
  expect courses(300, from_shop) == [(0, 300)]
  expect courses(3000, from_shop) == [(0, 3000)]
  expect courses(3001, from_shop) == [(0, 2000), (1850, 1151)]
  expect courses(3850, from_shop) == [(0, 2000), (1850, 2000)]
  expect courses(3851, from_shop) == [(0, 2500), (2350, 1501)]
  expect courses(5850, from_shop) == [(0, 3000), (2850, 3000)]
  expect courses(7600, from_shop) == [(0, 3000), (2850, 2500), (5200, 2400)]
}

test "a column whose remainder fits in the longest sold length isn't split again" {
  triangle = Face { side: :left, width: 6000, height: 4200, inset: 3000 }
  expect lay(triangle, from_shop)[..4].map(piece => (piece.x, piece.y, piece.length))
    == [(0, 0, 1400), (900, 0, 2660), (1800, 0, 2500), (1800, 2350, 1570)]
}

test "any mill's courses are those of a slow model" (face: Face, stock: Stock) {
  mill = stock.mill else return
  column = rectangle(1, face.height)
  expect lay(column, stock).map(piece => piece.length) == model_courses(face.height, stock, mill)
  expect places(column, stock) == lay(column, stock).size
}

test "pieces on a hip are as long as their longer edge, and are cut along the hip" {
  triangle = Face { side: :left, width: 4000, height: 3000, inset: 2000 }
  expect lay(triangle, meter_wide).map(piece => (piece.length, piece.left, piece.right)) == [
    (1500, 0, 1500),
    (2850, 1350, 2850),
    (3000, 3300, 1800),
    (1950, 1950, 450),
    (600, 600, -900),
  ]
}

test "a piece that no hip crosses is square" {
  trapezoid = Face { side: :front, width: 4600, height: 2000, inset: 1800 }
  expect lay(trapezoid, meter_wide).map(piece => piece.is_square())
    == [false, false, true, false, false]
}

test "a rectangle takes a piece for each of its places" {
  face = rectangle(each(500, 1000, 1001, 2800, 2801), each(100, 3000, 3001, 5850, 5851, 20_000))
  expect lay(face, meter_wide).size == places(face, meter_wide)
}

test "a short truck splits each of a house's slopes, with an end lap" {
  expect line_of(list_for("{house} truck=3000"), "sheets") == "sheets 24x2154 24x2153"
}

test "a shop's lengths split a slope, and a longest that's between two steps changes nothing" {
  fields = "{house} {shop}"
  list = list_for(fields)
  expect line_of(list, "sheets") == "sheets 24x2500 24x2000"
  expect line_of(list, "m2") == "m2 roof=76.5 bought=94.0 waste=4.3"

  lines = all_cuts(fields)
  expect lines.size == 48
  expect lines.has("2500 = 2500 front 0,0 2500") and lines.has("2000 = 1807 front 0,2350 1807")

  between_steps = fields.replace("longest=3000", "longest=3499")
  expect list_for(between_steps) == list and all_cuts(between_steps) == lines
}

test "a long slope's courses differ by a step at most" {
  expect ask("CUTS a shape=mono length=800 width=7600 pitch=0 overhang=0 {shop}") == """
    OK a
    cuts 1-3 of 3
    3000 = 3000 front 0,0 3000
    2500 = 2500 front 0,2850 2500
    2500 = 2400 front 0,5200 2400

    """
}

test "the fewest courses come first, even where shorter sheets would take less steel" {
  barn = "shape=gable length=10300 width=3700 rise=1100 overhang=300 shortest=2000 step=500"
  (longest, sheets, bought) = each((3000, "30x3000", "78.3"), (2500, "40x2000", "69.6"))
  list = list_for("{barn} longest={longest}")
  expect line_of(list, "sheets") == "sheets {sheets}"
  expect line_of(list, "m2").contains(" bought={bought} ")
}
