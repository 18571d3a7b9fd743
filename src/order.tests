fn lots_of(lengths: [Int]) -> List<Lot> {
  tally(lengths.map(length => Sheet { length, used: 0, parts: [] }))
}

fn pairs(lots: [Lot]) -> List<(Int, Int)> { lots.map(lot => (Int(lot.count), lot.length)) }

expect lots_of([]).is_empty()
expect pairs(lots_of([900, 3000, 900, 1200, 900])) == [(1, 3000), (1, 1200), (3, 900)]
expect total_length(lots_of([900, 3000, 900])) == 4800

test "the lot that adds the least steel is rounded up first" {
  exact = lots_of([3000, 2900, 2900, 2900, 1000, 800])
  expect group(exact, 4) == exact
  expect pairs(group(exact, 3)) == [(1, 3000), (3, 2900), (2, 1000)]
  expect pairs(group(exact, 2)) == [(4, 3000), (2, 1000)]
  expect pairs(group(exact, 1)) == [(6, 3000)]
}

test "each sheet becomes the shortest grouped length that's long enough" (
  lengths: List<u16>,
  fewer: u8,
) {
  exact = lengths.map(length => Int(length)).sorted().reversed()
  lots = group(lots_of(exact), max(exact.size - fewer, 1))
  delivered = lots.flat_map(lot => List.filled(lot.count, lot.length))
  expect delivered == exact.filter_map(length => delivered.filter(other => other >= length).min())
}
