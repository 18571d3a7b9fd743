// The reply to CUTS, which says how each sheet is cut and where its pieces go. A whole roof's
// lines may not fit in one datagram, so the client asks for them a page at a time.
import ./cutting { Sheet }
import ./layout { Piece }
import ./protocol { is_page, spelled_page, spelled_sheet }

// Lists as many sheets as fit in `room` bytes, and at least one. Sheets are numbered from 1.
pub fn page(id: Str, sheets: [Sheet], first: Int, room: Int) -> Text {
  require 1 <= first <= sheets.size

  claim is_page(result, id, sheets, first)
  claim result.size <= max(room, 400 + id.size)

  var last = first, lines = sheet_line(sheets[first - 1])
  for at, sheet in sheets[first..] {
    invariant last == first + at
    invariant lines == sheets[first - 1..last].flat_map(done => spelled_sheet(done))

    line = sheet_line(sheet)
    if heading(id, first, last + 1, sheets.size).size + lines.size + line.size > room { break }
    lines.add(line)
    last += 1
  }

  text = heading(id, first, last, sheets.size) + lines
  prove text == spelled_page(id, sheets, first, last)
  text
}

fn heading(id: Str, first: Int, last: Int, count: Int) -> Text {
  "OK {id}\ncuts {first}-{last} of {count}\n"
}

fn sheet_line(sheet: Sheet) -> Text {
  claim result == spelled_sheet(sheet)

  line = "{sheet.length} {piece_text(sheet.piece)}"
  if sheet.offcut is some(offcut) { "{line} + {piece_text(offcut)}\n" } else { "{line}\n" }
}

fn piece_text(piece: Piece) -> Text {
  place = "{piece.side.name} {piece.x},{piece.y} {piece.length}"
  if piece.is_square() { place } else { "{place} {piece.left}/{piece.right}" }
}
