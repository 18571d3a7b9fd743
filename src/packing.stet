// Decides which parts are cut from which sheet, and how long a sheet is ordered.
import ./cutting { Part }
import ./layout { Piece }
import ./stock { Mill, Stock, is_sold }

const max_parts = 4

// Its parts lie end to end, and are parted by square cuts. They take up `used` of its `length`.
pub data Sheet { length: Int, used: Int, parts: List<Part> }

// The sheet can be ordered, and its parts and their pieces can really be cut from it.
pub spec fn is_usable(sheet: Sheet, stock: Stock) -> Bool {
  is_sold(sheet.length, stock)
    and 1 <= sheet.parts.size <= (if stock.mill is none { 1 } else { 4 })
    and sheet.parts.sum(part => part.length) == sheet.used
    and sheet.used <= sheet.length
    and every part in sheet.parts { cutting.is_usable(part, stock) }
}

// No shorter sheet that's sold would hold its parts.
pub spec fn is_shortest(sheet: Sheet, stock: Stock) -> Bool {
  every length: Int {
    if is_sold(length, stock) and length >= sheet.used { length >= sheet.length }
  }
}

pub spec fn times_cut(sheets: [Sheet], piece: Piece) -> Int {
  sheets.sum(sheet => cutting.times_cut(sheet.parts, piece))
}

// The sheets are in the order that they were started.
pub fn pack(parts: [Part], stock: Stock) -> List<Sheet> {
  proved require every part in parts { cutting.is_usable(part, stock) }

  claim every sheet in result { is_usable(sheet, stock) and is_shortest(sheet, stock) }
  claim every piece: Piece { times_cut(result, piece) == cutting.times_cut(parts, piece) }

  // Sharing never buys more steel than a sheet for each part would.
  claim if stock.mill is some(mill) {
    result.sum(sheet => sheet.length) <= parts.sum(part => mill.round_up(part.length))
  }

  mill = stock.mill else return parts.map(part => sheet_for(part, part.length))
  var waiting = parts.sorted_by(part => part.length), sheets = List<Sheet>()
  while waiting.pop() is some(part) {
    if best_sheet(part, sheets, mill, stock.longest_sheet()) is some(at) {
      edit sheet = sheets[at]
      sheet.used += part.length
      sheet.length = mill.round_up(sheet.used)
      sheet.parts.push(part)
    } else {
      sheets.push(sheet_for(part, mill.round_up(part.length)))
    }
  }

  sheets
}

fn sheet_for(part: Part, length: Int) -> Sheet {
  Sheet { length, used: part.length, parts: [part] }
}

// The first of the sheets whose length rises least if the part joins it. A short part's own sheet
// would be `shortest` long, so the rise has to be less than that.
fn best_sheet(part: Part, sheets: [Sheet], mill: Mill, longest: Int) -> Int? {
  if part.length >= mill.shortest { return none }

  // This may look at 10,000 sheets for each part. A rise is a whole number of steps, so keeping
  // the most that would still do lets it pass over a sheet without dividing.
  var best: Int? = none, most_rise = (mill.shortest - 1) / mill.step * mill.step
  for at, sheet in sheets {
    used = sheet.used + part.length
    if used <= min(sheet.length + most_rise, longest) and sheet.parts.size < max_parts {
      rise = mill.round_up(used) - sheet.length
      if rise == 0 { return at }
      best = at
      most_rise = rise - mill.step
    }
  }

  best
}
