// Works out the reply to a datagram, from that datagram alone.
import decimal
import ./order { Lot }
import ./plan { Plan }
import ./request { Envelope }
import ./waste

// Returns none if the datagram should get no reply.
pub fn answer(datagram: [u8]) -> Text? {
  envelope = try request.open(datagram)
  respond(envelope) catch e {
    reason = match e {
      request.Refusal(refusal) => refusal.words()
      plan.TooManySheets(_) => "too-many-sheets"
    }

    "ERR {envelope.id} {reason}\n"
  }
}

fn respond(envelope: Envelope) -> Text {
  asked = envelope.read()
  roof_plan = Plan.new(asked.roof, asked.stock)
  list_text(envelope.id, roof_plan, order.tally(roof_plan.sheets))
}

fn list_text(id: Str, roof_plan: Plan, lots: [Lot]) -> Text {
  stock = roof_plan.stock
  bought = order.total_length(lots) * stock.width
  wasted = waste.area(roof_plan, lots)
  """
    OK {id}
    profile {stock.profile.name} sheet={stock.width} cover={stock.cover()}
    sheets {lots.map(lot_text).join(" ")}
    ridge {if roof_plan.caps.count == 0 { "none" } else { lot_text(roof_plan.caps) }}
    m2 roof={square_meters(roof_plan.roof_area())} bought={square_meters(bought)} waste={square_meters(wasted)}

    """
}

fn lot_text(lot: Lot) -> Text { "{lot.count}x{lot.length}" }

// To the nearest tenth.
fn square_meters(square_millimeters: Int) -> Text {
  decimal.text((square_millimeters + 50_000) / 100_000, 1)
}
