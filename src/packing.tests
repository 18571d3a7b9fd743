const shop = Mill { shortest: 2000, step: 500, longest: 3000 }

fn part_of(length: Int) -> Part {
  piece = Piece { side: :front, x: 0, y: 0, length, left: length, right: length }
  Part { length, piece, offcut: none }
}

// Each sheet's length, and its parts' lengths.
fn packed(lengths: [Int], mill: Mill?) -> List<(Int, List<Int>)> {
  sheets = pack(lengths.map(part_of), Stock { ..Stock.typical(:box), mill })
  sheets.map(sheet => (sheet.length, sheet.parts.map(part => part.length)))
}

expect packed([], shop).is_empty()

test "without a mill, each part is a sheet of its own length, in the order given" {
  expect packed([300, 2001, 300], none) == [(300, [300]), (2001, [2001]), (300, [300])]
}

test "sheets are started from the longest part down, at the shortest sold length that holds it" {
  expect packed([1999, 2501, 2000, 2500], shop)
    == [(3000, [2501]), (2500, [2500]), (2000, [2000]), (2000, [1999])]
}

test "a part that's at least the shortest length starts a sheet, even if another has room" {
  coarse = Mill { shortest: 1000, step: 3000 }
  expect packed([1500, 1000], coarse) == [(4000, [1500]), (1000, [1000])]
  expect packed([1500, 999], coarse) == [(4000, [1500, 999])]
}

test "a short part joins the sheet that grows least, and the first of those that tie" {
  expect packed([2500, 2100, 400], shop) == [(2500, [2500]), (2500, [2100, 400])]
  expect packed([2500, 2100, 401], shop) == [(3000, [2500, 401]), (2500, [2100])]
  expect packed([2200, 2100, 300], shop) == [(2500, [2200, 300]), (2500, [2100])]
}

test "a part joins a sheet only if that grows by less than the shortest length" {
  mill = Mill { shortest: 2000, step: 1 }
  expect packed([2000, 1999], mill) == [(3999, [2000, 1999])]
  expect packed([1807, 1807], Mill { ..mill, step: 500 }) == [(2000, [1807]), (2000, [1807])]
}

test "parts fill a sheet to the millimeter, but don't take it past the mill or the truck" {
  expect packed([2600, 400], shop) == [(3000, [2600, 400])]
  expect packed([2600, 401], Mill { ..shop, longest: 3499 }) == [(3000, [2600]), (2000, [401])]
  expect packed([5600, 401], Mill { ..shop, longest: 9000 }) == [(6000, [5600]), (2000, [401])]
}

test "a sheet holds four parts at most" {
  expect packed([100, 500, 200, 400, 300], shop) == [(2000, [500, 400, 300, 200]), (2000, [100])]
}
