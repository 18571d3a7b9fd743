import ./asking { all_cuts, house_with, line_of, list_for, shop }

const shop_mill = Mill { shortest: 2000, step: 500, longest: 3000 }

fn part_of(length: Int) -> Part {
  piece = Piece { side: :front, x: 0, y: 0, length, left: length, right: length }
  Part { length, piece, offcut: none }
}

// Each sheet's length, and its parts' lengths.
fn packed(lengths: [Int], mill: Mill?) -> List<(Int, List<Int>)> {
  sheets = pack(lengths.map(part_of), Stock { ..Stock.typical(:box), mill })
  sheets.map(sheet => (sheet.length, sheet.parts.map(part => part.length)))
}

expect packed([], shop_mill).is_empty()

test "without a mill, each part is a sheet of its own length, in the order given" {
  expect packed([300, 2001, 300], none) == [(300, [300]), (2001, [2001]), (300, [300])]
}

test "sheets are started from the longest part down, at the shortest sold length that holds it" {
  expect packed([1999, 2501, 2000, 2500], shop_mill)
    == [(3000, [2501]), (2500, [2500]), (2000, [2000]), (2000, [1999])]
}

test "a part that's at least the shortest length starts a sheet, even if another has room" {
  coarse = Mill { shortest: 1000, step: 3000 }
  expect packed([1500, 1000], coarse) == [(4000, [1500]), (1000, [1000])]
  expect packed([1500, 999], coarse) == [(4000, [1500, 999])]
}

test "a short part joins the sheet that grows least, and the first of those that tie" {
  expect packed([2500, 2100, 400], shop_mill) == [(2500, [2500]), (2500, [2100, 400])]
  expect packed([2500, 2100, 401], shop_mill) == [(3000, [2500, 401]), (2500, [2100])]
  expect packed([2200, 2100, 300], shop_mill) == [(2500, [2200, 300]), (2500, [2100])]
}

test "a part joins a sheet only if that grows by less than the shortest length" {
  mill = Mill { shortest: 2000, step: 1 }
  expect packed([2000, 1999], mill) == [(3999, [2000, 1999])]
  expect packed([1807, 1807], Mill { ..mill, step: 500 }) == [(2000, [1807]), (2000, [1807])]
}

test "parts fill a sheet to the millimeter, but don't take it past the mill or the truck" {
  expect packed([2600, 400], shop_mill) == [(3000, [2600, 400])]
  expect packed([2600, 401], Mill { ..shop_mill, longest: 3499 }) == [(3000, [2600]), (2000, [401])]
  expect packed([5600, 401], Mill { ..shop_mill, longest: 9000 }) == [(6000, [5600]), (2000, [401])]
}

test "a sheet holds four parts at most" {
  expect packed([100, 500, 200, 400, 300], shop_mill)
    == [(2000, [500, 400, 300, 200]), (2000, [100])]
}

test "a hip house's two short parts join longer ones" {
  fields = house_with("shape=hip shortest=1000 step=100")
  expect line_of(list_for(fields), "sheets") == "sheets 1x5500 1x5200 7x4800 9x4600 4x4200"

  shared = all_cuts(fields).filter(line => line.contains(" | "))
  expect shared.size == 2
  expect shared[0].starts_with("5200 = 4770 ") and shared[0].contains(" | 416 ")
  expect shared[1].starts_with("5500 = 4516 ") and shared[1].contains(" | 970 ")
}

test "parts share a sheet even if they can't be turned" {
  gable = house_with("width=4200 profile=box {shop}")
  expect line_of(list_for(gable), "sheets") == "sheets 10x3000 20x2000"

  longest = all_cuts(gable).filter(line => line.starts_with("3000 = "))
  expect longest.size == 10
  expect longest.all(line => line.starts_with("3000 = 1268 ") and line.contains(" | 1268 "))
  expect longest.has("3000 = 1268 front 0,1850 1268 | 1268 front 1000,1850 1268")

  hip = list_for(house_with("shape=hip profile=box {shop}"))
  expect line_of(hip, "sheets") == "sheets 8x3000 24x2500 8x2000"
  expect line_of(hip, "ridge") == "ridge 13x2000"
}
