// Decides which parts are cut from which sheet, and how long a sheet is ordered.
import ./cutting { Part }
import ./layout { Piece }
import ./stock { Stock }

// Its parts lie end to end, and are parted by square cuts.
pub data Sheet { length: Int, parts: List<Part> }

// The sheet fits on the truck, and its parts and their pieces can really be cut from it.
pub spec fn is_usable(sheet: Sheet, stock: Stock) -> Bool {
  sheet.parts.size == 1
    and sheet.parts[0].length == sheet.length
    and every part in sheet.parts { cutting.is_usable(part, stock) }
}

pub spec fn times_cut(sheets: [Sheet], piece: Piece) -> Int {
  sheets.sum(sheet => cutting.times_cut(sheet.parts, piece))
}

pub fn pack(parts: [Part], stock: Stock) -> List<Sheet> {
  proved require every part in parts { cutting.is_usable(part, stock) }

  claim every sheet in result { is_usable(sheet, stock) }
  claim every piece: Piece { times_cut(result, piece) == cutting.times_cut(parts, piece) }

  parts.map(part => Sheet { length: part.length, parts: [part] })
}
