// The reply to LIST, which says what to order. It has to fit in one datagram, so similar lengths
// are grouped if there are too many.
import decimal
import ./order { Lot }
import ./pitch { Pitch }
import ./plan { Plan }
import ./protocol { is_list, is_order_for, spelled_list, spelled_lot }
import ./text_sizes { max_area_size, max_lot_size, max_one_lot_list_size, room_that_is_enough }

const min_lot_size = " 1x1".size

// The list is longer than `room` bytes only if it wouldn't fit with a single length.
pub fn fitted(id: Str, roof_plan: Plan, shows_pitch: Bool, room: Int) -> Text {
  claim is_list(result, id, roof_plan, shows_pitch)
  claim result.size <= max(room, room_that_is_enough(id, roof_plan.stock))

  list_text(id, roof_plan, shows_pitch, lots_that_fit(id, roof_plan, shows_pitch, room))
}

// Groups no more than it has to.
fn lots_that_fit(id: Str, roof_plan: Plan, shows_pitch: Bool, room: Int) -> List<Lot> {
  claim is_order_for(roof_plan, result)
  claim result.size <= 1 or list_text(id, roof_plan, shows_pitch, result).size <= room

  // Nobody buys extra steel if the exact list would have fitted.
  claim if order.tally(roof_plan.sheets) returns ungrouped
      and list_text(id, roof_plan, shows_pitch, ungrouped) returns text
      and text.size <= room {
    result == ungrouped
  }

  exact = order.tally(roof_plan.sheets)
  var lots = order.group(exact, max(room / min_lot_size, 1))
  while lots.size > 1 and list_text(id, roof_plan, shows_pitch, lots).size > room {
    lots = order.group(lots, lots.size - 1)
  }

  lots
}

fn list_text(id: Str, roof_plan: Plan, shows_pitch: Bool, lots: [Lot]) -> Text {
  proved require is_order_for(roof_plan, lots)

  claim spelled_list(id, roof_plan, shows_pitch, lots).is_prefix_of(result)
  claim is_list(result, id, roof_plan, shows_pitch)
  claim result.size >= min_lot_size * lots.size
  claim if lots.size <= 1 { result.size <= id.size + max_one_lot_list_size }

  proof joined_size(lots.map(lot => spelled_lot(lot)))
  stock = roof_plan.stock
  length = order.total_length(lots)
  roof = square_meters(roof_plan.roof_area())
  bought = square_meters(length * stock.width)
  waste = square_meters(length * stock.width - roof_plan.laid_area)
  pitch = if shows_pitch { pitch_line(roof_plan.roof.pitch) } else { "" }
  text = """
    OK {id}
    profile {stock.profile.name} sheet={stock.width} cover={stock.cover()}
    {pitch}sheets {lots.map(lot_text).join(" ")}
    ridge {if roof_plan.caps.count == 0 { "none" } else { lot_text(roof_plan.caps) }}
    m2 roof={roof} bought={bought} waste={waste}

    """

  added = length - roof_plan.sheets.sum(sheet => sheet.length)
  if added > 0 { "{text}grouped +{added}\n" } else { text }
}

fn pitch_line(pitch: Pitch) -> Text { "pitch {pitch / 10}.{pitch % 10}\n" }

fn lot_text(lot: Lot) -> Text {
  claim result == spelled_lot(lot) and "1x1".size <= result.size <= max_lot_size

  "{lot.count}x{lot.length}"
}

// To the nearest tenth.
fn square_meters(square_millimeters: Int) -> Text {
  claim result.size <= max_area_size

  decimal.text((square_millimeters + 50_000) / 100_000, 1)
}

// Each lot takes at least three bytes, and a space parts it from the next.
proof fn joined_size(words: [[u8]]) {
  require every word in words { word.size >= "1x1".size }

  claim words.join(" ").size >= min_lot_size * words.size - 1
}
