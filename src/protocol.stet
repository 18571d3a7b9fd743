// What a reply has to say, as README.md describes it. Only claims use this, and it calls nothing
// that writes a reply.
import ./cutting { Sheet }
import ./layout { Piece }

// A cut is left out only if it would take nothing off.
spec fn spelled_piece(piece: Piece) -> [u8] {
  place = "{piece.side.name} {piece.x},{piece.y} {piece.length}".bytes
  is_uncut = piece.left == piece.length and piece.right == piece.length
  if is_uncut { place } else { place + " {piece.left}/{piece.right}".bytes }
}

pub spec fn spelled_sheet(sheet: Sheet) -> [u8] {
  offcut = if sheet.offcut is some(piece) { " + ".bytes + spelled_piece(piece) } else { [] }
  "{sheet.length} ".bytes + spelled_piece(sheet.piece) + offcut + "\n".bytes
}

pub spec fn spelled_page(id: [u8], sheets: [Sheet], first: Int, last: Int) -> [u8] {
  require 1 <= first <= last <= sheets.size

  "OK ".bytes
    + id
    + "\ncuts {first}-{last} of {sheets.size}\n".bytes
    + sheets[first - 1..last].flat_map(sheet => spelled_sheet(sheet))
}

// The text has at least the sheet that was asked for, and just the ones that its heading names. So
// a client that carries on after the last of them gets each sheet once.
pub spec fn is_page(text: [u8], id: [u8], sheets: [Sheet], first: Int) -> Bool {
  opaque

  first >= 1 and any last in first..=sheets.size { text == spelled_page(id, sheets, first, last) }
}
