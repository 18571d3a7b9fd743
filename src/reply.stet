// Works out the reply to a datagram, from that datagram alone.
import decimal
import ./cuts
import ./order { Lot }
import ./plan { Plan }
import ./protocol { is_list, is_order_for, spelled_list, spelled_lot }
import ./request { Envelope }

// This crosses a mobile network without being split into fragments.
const max_reply_size = 1200

// The sender's address may be forged, so a reply mustn't be much larger than its request.
const max_amplification = 3

const max_small_places = 1_000
const min_lot_size = " 1x1".size

// Returns none if the datagram should get no reply. It uses no port, so a request that's sent again
// gets the same answer.
pub fn answer(datagram: [u8]) -> Text? uses nothing {
  claim if result is some(text) { text.size <= 1200 and text.size <= 3 * datagram.size }

  envelope = try request.open(datagram)
  room = min(max_reply_size, max_amplification * datagram.size)
  text = respond(envelope, room) catch e {
    refusal_text(envelope.id, match e {
      request.Refusal(refusal) => refusal.words()
      plan.TooManySheets(_) => "too-many-sheets"
    })
  }

  fitted = if text.size <= room { text } else { refusal_text(envelope.id, "pad") }
  if fitted.size > room { panic("a verb and an id leave room to ask for padding") }
  fitted
}

// A roof that isn't large is answered in a few milliseconds at most.
pub fn is_for_large_roof(datagram: [u8]) -> Bool {
  envelope = request.open(datagram) else return false
  asked = envelope.read() catch _ { return false }
  plan.places(asked.roof, asked.stock) > max_small_places
}

fn refusal_text(id: Str, reason: Str) -> Text { "ERR {id} {reason}\n" }

fn respond(envelope: Envelope, room: Int) -> Text {
  asked = envelope.read()
  roof_plan = Plan.new(asked.roof, asked.stock)
  match asked.question {
    :list => list_text(envelope.id, roof_plan, lots_that_fit(envelope.id, roof_plan, room))
    :cuts(first) => {
      if not (1 <= first <= roof_plan.sheets.size) { fail request.Refusal.invalid("from") }
      cuts.page(envelope.id, roof_plan.sheets, first, room)
    }
  }
}

// Groups no more than it has to.
fn lots_that_fit(id: Str, roof_plan: Plan, room: Int) -> List<Lot> {
  claim is_order_for(roof_plan, result)

  exact = order.tally(roof_plan.sheets)
  var lots = order.group(exact, max(room / min_lot_size, 1))
  while lots.size > 1 and list_text(id, roof_plan, lots).size > room {
    lots = order.group(lots, lots.size - 1)
  }

  lots
}

fn list_text(id: Str, roof_plan: Plan, lots: [Lot]) -> Text {
  proved require is_order_for(roof_plan, lots)

  claim spelled_list(id, roof_plan, lots).is_prefix_of(result)
  claim is_list(result, id, roof_plan)

  stock = roof_plan.stock
  length = order.total_length(lots)
  roof = square_meters(roof_plan.roof_area())
  bought = square_meters(length * stock.width)
  waste = square_meters(length * stock.width - roof_plan.laid_area)
  text = """
    OK {id}
    profile {stock.profile.name} sheet={stock.width} cover={stock.cover()}
    sheets {lots.map(lot_text).join(" ")}
    ridge {if roof_plan.caps.count == 0 { "none" } else { lot_text(roof_plan.caps) }}
    m2 roof={roof} bought={bought} waste={waste}

    """

  added = length - roof_plan.sheets.sum(sheet => sheet.length)
  if added > 0 { "{text}grouped +{added}\n" } else { text }
}

fn lot_text(lot: Lot) -> Text {
  claim result == spelled_lot(lot)

  "{lot.count}x{lot.length}"
}

// To the nearest tenth.
fn square_meters(square_millimeters: Int) -> Text {
  decimal.text((square_millimeters + 50_000) / 100_000, 1)
}
