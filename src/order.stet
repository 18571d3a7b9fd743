// The lengths to order, and how many of each.
import ./cutting { Sheet }

pub data Lot { count: Size, length: Int }

pub spec fn count_at_least(lots: [Lot], length: Int) -> Int {
  lots.sum(lot => if lot.length >= length { lot.count } else { 0 })
}

pub spec fn is_longest_first(lots: [Lot]) -> Bool {
  every i in 1..lots.size { lots[i - 1].length >= lots[i].length }
}

// Returns one lot for each length.
pub fn tally(sheets: [Sheet]) -> List<Lot> {
  claim is_longest_first(result)
  claim every length: Int {
    count_at_least(result, length) == sheets.count(sheet => sheet.length >= length)
  }

  claim every lot in result {
    any sheet in sheets { sheet.length == lot.length }
  }

  var lots = List<Lot>()
  lengths = sheets.map(sheet => sheet.length).sorted().reversed()
  for at, length in lengths {
    invariant every least: Int {
      count_at_least(lots, least) == lengths[..at].count(done => done >= least)
    }

    if lots.last()?.length == length {
      lots[lots.size - 1].count += 1
    } else {
      lots.push(Lot { count: 1, length })
    }
  }

  lots
}

pub fn total_length(lots: [Lot]) -> Int { lots.sum(lot => lot.count * lot.length) }
