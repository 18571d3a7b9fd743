// What a reply has to say, as README.md describes it. Only claims use this, and it calls nothing
// that writes a reply.
import ./cutting { Part }
import ./layout { Piece }
import ./order { Lot }
import ./packing { Sheet }
import ./plan { Plan }
import ./request { Question }
import ./stock { Stock, is_sold }

// These are README.md's figures. The code has limits of its own, which the claims hold to these.
pub const longest_reply = 1200  // bytes
pub const padded_request = 400  // bytes
pub const most_places = 10_000

// A reply is at most three times the size of its request, too.
pub spec fn allowed_reply_size(datagram: [u8]) -> Int { min(longest_reply, 3 * datagram.size) }

// The lots are the plan's sheets and no others, each at the shortest listed length that's long
// enough. Every listed length is one that some sheet needs, the mill sells and the truck can carry.
pub spec fn is_order_for(roof_plan: Plan, lots: [Lot]) -> Bool {
  sheets = roof_plan.sheets
  order.is_longest_first(lots)
    and lots.sum(lot => lot.count) == sheets.size
    and (every length: Int {
      order.count_at_least(lots, length) >= sheets.count(sheet => sheet.length >= length)
    })
    and every lot in lots {
      is_sold(lot.length, roof_plan.stock)
        and (any sheet in sheets { sheet.length == lot.length })
        and order.count_at_least(lots, lot.length + 1)
          == sheets.count(sheet => sheet.length >= lot.length + 1)
    }
}

pub spec fn spelled_lot(lot: Lot) -> [u8] { "{lot.count}x{lot.length}".bytes }

// It stops where the areas begin.
pub spec fn spelled_list(id: [u8], roof_plan: Plan, shows_pitch: Bool, lots: [Lot]) -> [u8] {
  stock = roof_plan.stock
  cover = (stock.width - stock.side_lap) / stock.rib * stock.rib
  tenths = roof_plan.roof.pitch
  pitch = if shows_pitch { "pitch {tenths / 10}.{tenths % 10}\n".bytes } else { "".bytes }
  sheets = lots.map(lot => spelled_lot(lot)).join(" ")
  ridge = if roof_plan.caps.count == 0 { "none".bytes } else { spelled_lot(roof_plan.caps) }
  "OK ".bytes
    + id
    + "\nprofile {stock.profile.name} sheet={stock.width} cover={cover}\n".bytes
    + pitch
    + "sheets ".bytes
    + sheets
    + "\nridge ".bytes
    + ridge
    + "\nm2 roof=".bytes
}

pub spec fn is_list(text: [u8], id: [u8], roof_plan: Plan, shows_pitch: Bool) -> Bool {
  opaque

  any lots: List<Lot> {
    is_order_for(roof_plan, lots)
      and spelled_list(id, roof_plan, shows_pitch, lots).is_prefix_of(text)
  }
}

// A cut is left out only if it would take nothing off.
spec fn spelled_piece(piece: Piece) -> [u8] {
  uncut = "{piece.side.name} {piece.x},{piece.y} {piece.length}".bytes
  is_uncut = piece.left == piece.length and piece.right == piece.length
  if is_uncut { uncut } else { uncut + " {piece.left}/{piece.right}".bytes }
}

pub spec fn spelled_part(part: Part) -> [u8] {
  offcut = if part.offcut is some(piece) { " + ".bytes + spelled_piece(piece) } else { [] }
  "{part.length} ".bytes + spelled_piece(part.piece) + offcut
}

pub spec fn spelled_sheet(sheet: Sheet, stock: Stock) -> [u8] {
  ordered = if stock.mill is none { "".bytes } else { "{sheet.length} = ".bytes }
  ordered + sheet.parts.map(part => spelled_part(part)).join(" | ") + "\n".bytes
}

pub spec fn spelled_page(id: [u8], sheets: [Sheet], stock: Stock, first: Int, last: Int) -> [u8] {
  require 1 <= first <= last <= sheets.size

  "OK ".bytes
    + id
    + "\ncuts {first}-{last} of {sheets.size}\n".bytes
    + sheets[first - 1..last].flat_map(sheet => spelled_sheet(sheet, stock))
}

// The text has at least the sheet that was asked for, and just the ones that its heading names. So
// a client that carries on after the last of them gets each sheet once.
pub spec fn is_page(text: [u8], id: [u8], sheets: [Sheet], stock: Stock, first: Int) -> Bool {
  opaque

  first >= 1
    and any last in first..=sheets.size { text == spelled_page(id, sheets, stock, first, last) }
}

pub spec fn is_refusal(text: [u8], id: [u8], reason: [u8]) -> Bool {
  text == "ERR ".bytes + id + " ".bytes + reason + "\n".bytes
}

pub spec fn is_answer(text: [u8], id: [u8], question: Question, roof_plan: Plan) -> Bool {
  match question {
    :list(shows_pitch) => is_list(text, id, roof_plan, shows_pitch)
    :cuts(first) if 1 <= first <= roof_plan.sheets.size =>
      is_page(text, id, roof_plan.sheets, roof_plan.stock, first)
    :cuts(_) => is_refusal(text, id, "invalid from")
  }
}
