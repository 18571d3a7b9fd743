// Decides which parts are cut from which sheet, and how long a sheet is ordered.
import ./cutting { Part, is_usable_part, times_in_parts }
import ./layout { Piece }
import ./stock { Mill, Stock, is_sold }

const max_parts = 4

// Its parts lie end to end, and are parted by square cuts. They take up `used` of its `length`.
//
// `used` is the sum of the parts' lengths, as `is_usable_sheet` says. It's kept for `best_sheet`,
// which can take three times as long if it adds them up for every sheet that it looks at.
pub data Sheet { length: Int, used: Int, parts: List<Part> }

// The sheet can be ordered, and its parts and their pieces can really be cut from it.
pub spec fn is_usable_sheet(sheet: Sheet, stock: Stock) -> Bool {
  is_sold(sheet.length, stock)
    and 1 <= sheet.parts.size <= (if stock.mill is none { 1 } else { 4 })
    and sheet.parts.sum(part => part.length) == sheet.used
    and sheet.used <= sheet.length
    and every part in sheet.parts { is_usable_part(part, stock) }
}

// No shorter sheet that's sold would hold its parts.
pub spec fn is_shortest(sheet: Sheet, stock: Stock) -> Bool {
  every length: Int {
    if is_sold(length, stock) and length >= sheet.used { length >= sheet.length }
  }
}

pub spec fn times_in_sheets(sheets: [Sheet], piece: Piece) -> Int {
  sheets.sum(sheet => times_in_parts(sheet.parts, piece))
}

// The length that's ordered for a sheet of which this much is used.
spec fn ordered(used: Int, mill: Mill) -> Int {
  mill.shortest + max(used - mill.shortest, 0).ceil_div(mill.step) * mill.step
}

// What's true of each sheet all through packing. With a mill, it spells out which length is the
// shortest, so that sheets' lengths can be compared and added up.
spec fn is_well_packed(sheet: Sheet, stock: Stock) -> Bool {
  is_usable_sheet(sheet, stock)
    and is_shortest(sheet, stock)
    and if stock.mill is some(mill) { sheet.length == ordered(sheet.used, mill) }
}

// The sheets are in the order that they were started.
pub fn pack(parts: [Part], stock: Stock) -> List<Sheet> {
  proved require every part in parts { is_usable_part(part, stock) }

  claim every sheet in result { is_well_packed(sheet, stock) }
  claim every piece: Piece {
    times_in_sheets(result, piece) == times_in_parts(parts, piece)
  }

  // Sharing never buys more steel than a sheet for each part would.
  claim if stock.mill is some(mill) {
    result.sum(sheet => sheet.length) <= parts.sum(part => ordered(part.length, mill))
  }

  mill = stock.mill else return parts.map(part => sheet_for(part, stock))
  var waiting = parts.sorted_by(part => part.length), sheets = List<Sheet>()
  while waiting.pop() is some(part) {
    invariant every sheet in sheets { is_well_packed(sheet, stock) }  // as each part is added
    invariant every piece: Piece {
      times_in_sheets(sheets, piece) + times_in_parts(waiting, piece)
        == times_in_parts(parts, piece)
    }

    invariant sheets.sum(sheet => sheet.length) + waiting.sum(other => ordered(other.length, mill))
      <= parts.sum(other => ordered(other.length, mill))

    put_on_a_sheet(part, edit sheets, stock, mill)
  }

  sheets
}

fn put_on_a_sheet(part: Part, edit sheets: List<Sheet>, stock: Stock, mill: Mill) {
  proved require stock.mill == mill and is_usable_part(part, stock)
  proved require every sheet in sheets { is_well_packed(sheet, stock) }

  claim every sheet in sheets { is_well_packed(sheet, stock) }
  claim every piece: Piece {
    times_in_sheets(sheets, piece)
      == times_in_sheets(old sheets, piece) + times_in_parts([part], piece)
  }

  claim sheets.sum(sheet => sheet.length)
    <= (old sheets).sum(sheet => sheet.length) + ordered(part.length, mill)

  if best_sheet(part, sheets, mill, stock.longest_sheet()) is some(at) {
    sheets[at].add(part, stock)
  } else {
    sheets.push(sheet_for(part, stock))
  }
}

fn sheet_for(part: Part, stock: Stock) -> Sheet {
  proved require is_usable_part(part, stock)

  claim is_well_packed(result, stock)
  claim result.parts == [part] and result.used == part.length
  claim result.length == stock.sheet_to_hold(part.length)

  Sheet { length: stock.sheet_to_hold(part.length), used: part.length, parts: [part] }
}

fn Sheet.add(edit self, part: Part, stock: Stock) {
  proved require is_usable_sheet(self, stock) and is_usable_part(part, stock)
  proved require stock.mill is not none and @parts.size < 4
  proved require @used + part.length <= stock.longest_sheet()

  claim is_well_packed(self, stock)
  claim @parts == old @parts + [part]
  claim @length == stock.sheet_to_hold(old @used + part.length)

  @used += part.length
  @length = stock.sheet_to_hold(@used)
  @parts.push(part)
}

// How much longer the sheet would be ordered if the part joined it. It's none if the part may not.
// A short part's own sheet would be `shortest` long, so this has to be less than that.
spec fn growth_for(part: Part, sheet: Sheet, mill: Mill, longest: Int) -> Int? {
  used = sheet.used + part.length
  growth = ordered(used, mill) - sheet.length
  has_room = sheet.parts.size < 4 and used <= longest
  if has_room and part.length < mill.shortest and growth < mill.shortest { growth } else { none }
}

// The first of the sheets whose length grows least, if the part may join any.
fn best_sheet(part: Part, sheets: [Sheet], mill: Mill, longest: Int) -> Int? {
  proved require part.length >= 1
  proved require every sheet in sheets { sheet.length == ordered(sheet.used, mill) }

  claim is_best(result, part, sheets, mill, longest)

  if part.length >= mill.shortest { return none }

  // This may look at 10,000 sheets for each part. A sheet grows by whole steps, so keeping the
  // most growth that would still do lets it pass over a sheet without dividing.
  var best: Int? = none, most_growth = (mill.shortest - 1) / mill.step * mill.step
  for at, sheet in sheets {
    invariant is_best(best, part, sheets[..at], mill, longest)

    // `most_growth` is the last whole step that's under the growth to beat.
    invariant most_growth >= 0 and most_growth % mill.step == 0
    invariant if best is some(chosen) {
      growth_for(part, sheets[chosen], mill, longest) == most_growth + mill.step
    } else {
      most_growth < mill.shortest <= most_growth + mill.step
    }

    used = sheet.used + part.length
    proof whole_steps(sheet.used, used, most_growth, mill)
    if used <= min(sheet.length + most_growth, longest) and sheet.parts.size < max_parts {
      growth = mill.round_up(used) - sheet.length
      if growth == 0 { return at }
      best = at
      most_growth = growth - mill.step
    }
  }

  best
}

spec fn is_best(best: Int?, part: Part, sheets: [Sheet], mill: Mill, longest: Int) -> Bool {
  chosen = best else return every sheet in sheets { growth_for(part, sheet, mill, longest) is none }
  0 <= chosen < sheets.size
    and growth_for(part, sheets[chosen], mill, longest) is some(least)
    and every at, sheet in sheets {
      if growth_for(part, sheet, mill, longest) is some(growth) {
        least < growth or (least == growth and chosen <= at)
      }
    }
}

// A sheet that's used further grows by whole steps, and by no more of them than it has to.
proof fn whole_steps(before: Int, after: Int, most: Int, mill: Mill) {
  require before <= after, most >= 0, most % mill.step == 0

  spec growth = ordered(after, mill) - ordered(before, mill)
  claim growth >= 0 and growth % mill.step == 0
  claim if after <= ordered(before, mill) + most {
    growth <= most
  } else {
    growth >= most + mill.step
  }
}
