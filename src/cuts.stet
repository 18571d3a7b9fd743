// The reply to CUTS, which says how each sheet is cut and where its pieces go. A whole roof's
// lines may not fit in one datagram, so the client asks for them a page at a time.
import ./cutting { Part }
import ./layout { Piece }
import ./packing { Sheet, is_usable_sheet }
import ./protocol { is_page, spelled_page, spelled_part, spelled_sheet }
import ./stock { Stock }
import ./text_sizes { max_line_size, max_part_size, room_that_is_enough }

// Lists as many sheets as fit in `room` bytes, and at least one. Sheets are numbered from 1.
pub fn page(id: Str, sheets: [Sheet], stock: Stock, first: Int, room: Int) -> Text {
  require 1 <= first <= sheets.size
  proved require every sheet in sheets { is_usable_sheet(sheet, stock) }

  claim is_page(result, id, sheets, stock, first)
  claim result.size <= max(room, room_that_is_enough(id, stock))

  var last = first, lines = sheet_line(sheets[first - 1], stock)
  for at, sheet in sheets[first..] {
    invariant last == first + at
    invariant lines == sheets[first - 1..last].flat_map(done => spelled_sheet(done, stock))

    line = sheet_line(sheet, stock)
    if heading(id, first, last + 1, sheets.size).size + lines.size + line.size > room { break }
    lines.add(line)
    last += 1
  }

  heading(id, first, last, sheets.size) + lines
}

fn heading(id: Str, first: Int, last: Int, count: Int) -> Text {
  "OK {id}\ncuts {first}-{last} of {count}\n"
}

fn sheet_line(sheet: Sheet, stock: Stock) -> Text {
  proved require 1 <= sheet.parts.size <= 4

  claim result == spelled_sheet(sheet, stock)
  claim result.size <= max_line_size(sheet.parts.size)

  parts = sheet.parts.map(part_text).join(" | ")
  if stock.mill is none { "{parts}\n" } else { "{sheet.length} = {parts}\n" }
}

fn part_text(part: Part) -> Text {
  claim result == spelled_part(part) and result.size <= max_part_size

  text = "{part.length} {piece_text(part.piece)}"
  if part.offcut is some(offcut) { "{text} + {piece_text(offcut)}" } else { text }
}

fn piece_text(piece: Piece) -> Text {
  uncut = "{piece.side.name} {piece.x},{piece.y} {piece.length}"
  if piece.is_square() { uncut } else { "{uncut} {piece.left}/{piece.right}" }
}
