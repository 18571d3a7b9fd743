// Works out the reply to a datagram, from that datagram alone.
import ./cuts
import ./list
import ./meaning { could_be_millimeters, has_mistyped_name, number }
import ./measured { covers_measured_roof }
import ./plan { Plan }
import ./protocol { is_answer, is_refusal, room_that_is_enough }
import ./refusal { Refusal }
import ./request { Envelope }

// This crosses a mobile network without being split into fragments.
const max_reply_size = 1200

// The sender's address may be forged, so a reply mustn't be much larger than its request.
const max_amplification = 3

// Returns none if the datagram should get no reply. It uses no port, so a request that's sent again
// gets the same answer.
pub fn answer(datagram: [u8]) -> Text? uses nothing {
  claim if result is some(text) { text.size <= 1200 and text.size <= 3 * datagram.size }
  claim (result is none) == (request.open(datagram) is none)

  // A request gets its full reply, unless it's too short for that.
  claim if request.open(datagram) is some(envelope) and result is some(text) {
    room = min(1200, 3 * datagram.size)
    full = respond(envelope, room)
    text == full or (full.size > room and is_refusal(text, envelope.id, "pad"))
  }

  // Padding is always enough, whatever the roof.
  claim if request.open(datagram) is some(envelope)
      and envelope.read() succeeds
      and datagram.size >= 400 {
    result == respond(envelope, 1200)
  }

  // Nobody is given sheets for an overhang, a lap or a rib that's too small to be millimeters.
  claim if request.open(datagram) is some(envelope) and not could_be_millimeters(envelope.fields) {
    result is some(text) and "ERR ".bytes.is_prefix_of(text)
  }

  // Nor is anybody whose request has a mistyped name, which would leave a setting at its default.
  claim if request.open(datagram) is some(envelope) and has_mistyped_name(envelope.fields) {
    result is some(text) and "ERR ".bytes.is_prefix_of(text)
  }

  envelope = try request.open(datagram)
  room = min(max_reply_size, max_amplification * datagram.size)
  text = respond(envelope, room)
  fitted = if text.size <= room { text } else { Refusal.pad.reply(envelope.id) }
  if fitted.size > room { panic("a verb and an id leave room to ask for padding") }
  fitted
}

pub type Workload = small | medium | large

// How much work a datagram's answer may take. A small one takes about a tenth of a millisecond.
pub fn workload(datagram: [u8]) -> Workload {
  claim if result != :small {
    request.open(datagram) is some(envelope)
      and envelope.read() returns asked
      and plan.places(asked.roof, asked.stock) > 200
  }

  envelope = request.open(datagram) else return :small
  asked = envelope.read() catch _ { return :small }
  workload_of(plan.places(asked.roof, asked.stock))
}

table workload_of(places: Int) -> Workload {
  ..=200   => :small
  ..=1_000 => :medium
  else     => :large
}

// Rounding a rise to a pitch never leaves part of the real roof bare.
pub proof fn a_rise_is_covered(envelope: Envelope) {
  claim if envelope.read() returns asked
      and number(envelope.fields, "rise", none) is some(rise)
      and Plan.new(asked.roof, asked.stock) returns roof_plan {
    covers_measured_roof(roof_plan.pieces, asked.roof, rise, asked.stock)
  }

  if envelope.read() returns asked
      and number(envelope.fields, "rise", none) is some(rise)
      and Plan.new(asked.roof, asked.stock) returns roof_plan {
    measured.faces_stand_for_measured_roof(roof_plan.pieces, asked.roof, rise, asked.stock)
  }
}

fn respond(envelope: Envelope, room: Int) -> Text {
  // A request that can be read is answered from the plan for its own roof and stock. That doesn't
  // depend on the verb or the room, so a LIST and every page of CUTS are about the same sheets.
  claim if envelope.read() returns asked {
    if plan.places(asked.roof, asked.stock) > 10_000 {
      is_refusal(result, envelope.id, "too-many-sheets")
    } else {
      is_answer(result, envelope.id, asked.question, Plan.new(asked.roof, asked.stock))
    }
  }

  claim if envelope.read() fails refusal { is_refusal(result, envelope.id, refusal.words()) }
  claim if envelope.read() returns asked {
    result.size <= max(room, room_that_is_enough(envelope.id, asked.stock))
  }

  id = envelope.id
  asked = envelope.read() catch refusal { return refusal.reply(id) }
  roof_plan = Plan.new(asked.roof, asked.stock) catch _ { return Refusal.too_many_sheets.reply(id) }

  match asked.question {
    :list(shows_pitch) => list.fitted(id, roof_plan, shows_pitch, room)
    :cuts(first) if 1 <= first <= roof_plan.sheets.size =>
      cuts.page(id, roof_plan.sheets, roof_plan.stock, first, room)
    :cuts(_) => Refusal.invalid("from").reply(id)
  }
}
