// Works out the reply to a datagram, from that datagram alone.
import decimal
import ./cuts
import ./meaning { could_be_millimeters, has_mistyped_name, number }
import ./measured { covers_measured_roof }
import ./order { Lot }
import ./pitch { Pitch }
import ./plan { Plan }
import ./protocol {
  is_answer, is_list, is_order_for, is_refusal, room_that_is_enough, spelled_list, spelled_lot,
}
import ./refusal { Refusal }
import ./request { Envelope }

// This crosses a mobile network without being split into fragments.
const max_reply_size = 1200

// The sender's address may be forged, so a reply mustn't be much larger than its request.
const max_amplification = 3

const min_lot_size = " 1x1".size

// Returns none if the datagram should get no reply. It uses no port, so a request that's sent again
// gets the same answer.
pub fn answer(datagram: [u8]) -> Text? uses nothing {
  claim if result is some(text) { text.size <= 1200 and text.size <= 3 * datagram.size }
  claim (result is none) == (request.open(datagram) is none)

  // A request gets its full reply, unless it's too short for that.
  claim if request.open(datagram) is some(envelope) and result is some(text) {
    room = min(1200, 3 * datagram.size)
    full = respond(envelope, room)
    text == full or (full.size > room and is_refusal(text, envelope.id, "pad"))
  }

  // Padding is always enough, whatever the roof.
  claim if request.open(datagram) is some(envelope)
      and envelope.read() succeeds
      and datagram.size >= 400 {
    result == respond(envelope, 1200)
  }

  // Nobody is given sheets for an overhang, a lap or a rib that's too small to be millimeters.
  claim if request.open(datagram) is some(envelope) and not could_be_millimeters(envelope.fields) {
    result is some(text) and "ERR ".bytes.is_prefix_of(text)
  }

  // Nor is anybody whose request has a mistyped name, which would leave a setting at its default.
  claim if request.open(datagram) is some(envelope) and has_mistyped_name(envelope.fields) {
    result is some(text) and "ERR ".bytes.is_prefix_of(text)
  }

  envelope = try request.open(datagram)
  room = min(max_reply_size, max_amplification * datagram.size)
  text = respond(envelope, room)
  fitted = if text.size <= room { text } else { Refusal.pad.reply(envelope.id) }
  if fitted.size > room { panic("a verb and an id leave room to ask for padding") }
  fitted
}

pub type Workload = small | medium | large

// How much work a datagram's answer may take. A small one takes about a tenth of a millisecond.
pub fn workload(datagram: [u8]) -> Workload {
  claim if result != :small {
    request.open(datagram) is some(envelope)
      and envelope.read() returns asked
      and plan.places(asked.roof, asked.stock) > 200
  }

  envelope = request.open(datagram) else return :small
  asked = envelope.read() catch _ { return :small }
  workload_of(plan.places(asked.roof, asked.stock))
}

table workload_of(places: Int) -> Workload {
  ..=200   => :small
  ..=1_000 => :medium
  else     => :large
}

// Rounding a rise to a pitch never leaves part of the real roof bare.
pub proof fn a_rise_is_covered(envelope: Envelope) {
  claim if envelope.read() returns asked
      and number(envelope.fields, "rise", none) is some(rise)
      and Plan.new(asked.roof, asked.stock) returns roof_plan {
    covers_measured_roof(roof_plan.pieces, asked.roof, rise, asked.stock)
  }

  if envelope.read() returns asked
      and number(envelope.fields, "rise", none) is some(rise)
      and Plan.new(asked.roof, asked.stock) returns roof_plan {
    measured.faces_stand_for_measured_roof(roof_plan.pieces, asked.roof, rise, asked.stock)
  }
}

fn respond(envelope: Envelope, room: Int) -> Text {
  // A request that can be read is answered from the plan for its own roof and stock. That doesn't
  // depend on the verb or the room, so a LIST and every page of CUTS are about the same sheets.
  claim if envelope.read() returns asked {
    if plan.places(asked.roof, asked.stock) > 10_000 {
      is_refusal(result, envelope.id, "too-many-sheets")
    } else {
      is_answer(result, envelope.id, asked.question, Plan.new(asked.roof, asked.stock))
    }
  }

  claim if envelope.read() fails refusal { is_refusal(result, envelope.id, refusal.words()) }
  claim if envelope.read() returns asked {
    result.size <= max(room, room_that_is_enough(envelope.id, asked.stock))
  }

  id = envelope.id
  asked = envelope.read() catch refusal { return refusal.reply(id) }
  roof_plan = Plan.new(asked.roof, asked.stock) catch _ { return Refusal.too_many_sheets.reply(id) }

  match asked.question {
    :list(shows_pitch) =>
      list_text(id, roof_plan, shows_pitch, lots_that_fit(id, roof_plan, shows_pitch, room))
    :cuts(first) if 1 <= first <= roof_plan.sheets.size =>
      cuts.page(id, roof_plan.sheets, roof_plan.stock, first, room)
    :cuts(_) => Refusal.invalid("from").reply(id)
  }
}

// Groups no more than it has to.
fn lots_that_fit(id: Str, roof_plan: Plan, shows_pitch: Bool, room: Int) -> List<Lot> {
  claim is_order_for(roof_plan, result)
  claim result.size <= 1 or list_text(id, roof_plan, shows_pitch, result).size <= room

  // Nobody buys extra steel if the exact list would have fitted.
  claim if order.tally(roof_plan.sheets) returns ungrouped
      and list_text(id, roof_plan, shows_pitch, ungrouped) returns text
      and text.size <= room {
    result == ungrouped
  }

  exact = order.tally(roof_plan.sheets)
  var lots = order.group(exact, max(room / min_lot_size, 1))
  while lots.size > 1 and list_text(id, roof_plan, shows_pitch, lots).size > room {
    lots = order.group(lots, lots.size - 1)
  }

  lots
}

fn list_text(id: Str, roof_plan: Plan, shows_pitch: Bool, lots: [Lot]) -> Text {
  proved require is_order_for(roof_plan, lots)

  claim spelled_list(id, roof_plan, shows_pitch, lots).is_prefix_of(result)
  claim is_list(result, id, roof_plan, shows_pitch)
  claim result.size >= min_lot_size * lots.size
  claim if lots.size <= 1 { result.size <= 400 + id.size }

  proof joined_size(lots.map(lot => spelled_lot(lot)))
  stock = roof_plan.stock
  length = order.total_length(lots)
  roof = square_meters(roof_plan.roof_area())
  bought = square_meters(length * stock.width)
  waste = square_meters(length * stock.width - roof_plan.laid_area)
  pitch = if shows_pitch { pitch_line(roof_plan.roof.pitch) } else { "" }
  text = """
    OK {id}
    profile {stock.profile.name} sheet={stock.width} cover={stock.cover()}
    {pitch}sheets {lots.map(lot_text).join(" ")}
    ridge {if roof_plan.caps.count == 0 { "none" } else { lot_text(roof_plan.caps) }}
    m2 roof={roof} bought={bought} waste={waste}

    """

  added = length - roof_plan.sheets.sum(sheet => sheet.length)
  if added > 0 { "{text}grouped +{added}\n" } else { text }
}

fn pitch_line(pitch: Pitch) -> Text { "pitch {pitch / 10}.{pitch % 10}\n" }

fn lot_text(lot: Lot) -> Text {
  claim result == spelled_lot(lot) and 3 <= result.size <= 41

  "{lot.count}x{lot.length}"
}

// To the nearest tenth.
fn square_meters(square_millimeters: Int) -> Text {
  claim result.size <= 50

  decimal.text((square_millimeters + 50_000) / 100_000, 1)
}

// Each lot takes at least three bytes, and a space parts it from the next.
proof fn joined_size(words: [[u8]]) {
  require every word in words { word.size >= 3 }

  claim words.join(" ").size >= min_lot_size * words.size - 1
}
