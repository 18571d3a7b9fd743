import ./stock { Mill }

const corrugated = Stock.typical(:corrugated)

fn piece(left: Int, right: Int) -> Piece {
  Piece { side: :front, x: 0, y: 0, length: max(left, right), left, right }
}

fn lengths(pieces: [Piece], stock: Stock = corrugated) -> List<Int> {
  pair_up(pieces, stock).map(part => part.length).sorted()
}

test "two pieces that lean the same way share one cut" {
  expect pair_up([piece(0, 1000), piece(2000, 3000)], corrugated)
    == [Part { length: 3000, piece: piece(2000, 3000), offcut: piece(0, 1000) }]
  expect lengths([piece(2000, 1000), piece(3000, 2000)]) == [4000]
}

test "an offcut that would only fit painted side down isn't used" {
  expect lengths([piece(1000, 0), piece(2000, 3000)]) == [1000, 3000]
}

test "an offcut isn't turned if its ribs would face the wrong way" {
  expect lengths([piece(0, 1000), piece(2000, 3000)], Stock.typical(:box)) == [1000, 3000]
}

test "a square piece is always a part by itself" {
  expect lengths([piece(1000, 1000), piece(1000, 1000), piece(0, 500)]) == [500, 1000, 1000]
}

test "two pieces are paired only if the truck can carry their part" {
  expect lengths([piece(2000, 3000), piece(3000, 4000)]) == [6000]
  expect lengths([piece(2000, 3000), piece(3001, 4001)]) == [3000, 4001]
}

test "two pieces are paired only if a sold length holds them" {
  stock = Stock { ..corrugated, mill: Mill { shortest: 2000, step: 500, longest: 4499 } }
  expect lengths([piece(1000, 2000), piece(2000, 3000)], stock) == [4000]
  expect lengths([piece(1000, 2000), piece(2001, 3001)], stock) == [2000, 3001]
}

test "long pieces go with short ones, so that all of them find a partner" {
  expect lengths(List.filled_by(6, i => piece(1000 * i, 1000 * i + 1000))) == [6000, 6000, 6000]
}

expect lengths([]).is_empty()
