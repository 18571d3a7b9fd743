import ./layout { Piece }

fn lots_of(lengths: [Int]) -> List<Lot> {
  tally(lengths.map(length => {
    piece = Piece { side: :front, x: 0, y: 0, length, left: length, right: length }
    Sheet { length, piece, offcut: none }
  }))
}

fn pairs(lots: [Lot]) -> List<(Int, Int)> { lots.map(lot => (Int(lot.count), lot.length)) }

expect lots_of([]).is_empty()
expect pairs(lots_of([900, 3000, 900, 1200, 900])) == [(1, 3000), (1, 1200), (3, 900)]
expect total_length(lots_of([900, 3000, 900])) == 4800
