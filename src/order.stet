// The lengths to order, and how many of each.
import ./packing { Sheet }

pub data Lot { count: Size, length: Int }

pub spec fn count_at_least(lots: [Lot], length: Int) -> Int {
  lots.sum(lot => if lot.length >= length { lot.count } else { 0 })
}

pub spec fn is_longest_first(lots: [Lot]) -> Bool {
  every i in 1..lots.size { lots[i - 1].length > lots[i].length }
}

// Returns one lot for each length.
pub fn tally(sheets: [Sheet]) -> List<Lot> {
  claim is_longest_first(result)
  claim result.sum(lot => lot.count) == sheets.size
  claim every length: Int {
    count_at_least(result, length) == sheets.count(sheet => sheet.length >= length)
  }

  claim every lot in result {
    any sheet in sheets { sheet.length == lot.length }
  }

  var lots = List<Lot>()
  lengths = sheets.map(sheet => sheet.length).sorted().reversed()
  for at, length in lengths {
    invariant every least: Int {
      count_at_least(lots, least) == lengths[..at].count(done => done >= least)
    }

    if lots.last()?.length == length {
      lots[lots.size - 1].count += 1
    } else {
      lots.push(Lot { count: 1, length })
    }
  }

  lots
}

pub fn total_length(lots: [Lot]) -> Int { lots.sum(lot => lot.count * lot.length) }

// `grouped` has as many sheets as `exact`, and for every length it has no fewer that are that long.
// So each exact sheet can be matched with its own grouped one that's no shorter. No length is new,
// so each is sold and fits the truck. And no sheet passes over a length that's still on the list.
pub spec fn is_rounded_up(exact: [Lot], grouped: [Lot]) -> Bool {
  grouped.sum(lot => lot.count) == exact.sum(lot => lot.count)
    and (every length: Int {
      count_at_least(grouped, length) >= count_at_least(exact, length)
    })
    and (every lot in grouped {
      any original in exact { original.length == lot.length }
    })
    and every lot in grouped {
      count_at_least(grouped, lot.length + 1) == count_at_least(exact, lot.length + 1)
    }
}

// Rounds lots up to the next longer one until at most `most` are left. Each time, it picks the lot
// for which that adds the least steel.
pub fn group(exact: [Lot], most: Int) -> List<Lot> {
  proved require is_longest_first(exact)
  require most >= 1

  claim is_rounded_up(exact, result) and is_longest_first(result)
  claim result.size == min(exact.size, most)
  claim if exact.size <= most { result == exact }

  var lots = copy exact
  while lots.size > most {
    invariant is_rounded_up(exact, lots) and is_longest_first(lots)

    at = cheapest_to_round_up(lots)
    shorter = lots.remove(at)
    lots[at - 1].count += shorter.count
  }

  lots
}

fn cheapest_to_round_up(lots: [Lot]) -> Int {
  require lots.size >= 2

  claim 1 <= result < lots.size

  var best = 1
  for at in 2..lots.size {
    if added_length(lots, at) < added_length(lots, best) { best = at }
  }

  best
}

fn added_length(lots: [Lot], at: Int) -> Int {
  lots[at].count * (lots[at - 1].length - lots[at].length)
}
