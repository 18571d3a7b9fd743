// Works out the reply to a datagram, from that datagram alone.
import ./cuts
import ./list
import ./meaning { could_be_millimeters, has_mistyped_name }
import ./plan { Plan }
import ./protocol {
  allowed_reply_size, is_answer, is_refusal, longest_reply, most_places, padded_request,
}
import ./refusal { Refusal }
import ./request { Envelope }
import ./size_limit
import ./text_sizes { room_that_is_enough }

// Returns none if the datagram should get no reply. It uses no port, so a request that's sent again
// gets the same answer.
pub fn answer(datagram: [u8]) -> Text? uses nothing {
  claim if result is some(text) { text.size <= allowed_reply_size(datagram) }
  claim (result is none) == (request.open(datagram) is none)

  // A request gets its full reply, unless it's too short for that.
  claim if request.open(datagram) is some(envelope) and result is some(text) {
    room = allowed_reply_size(datagram)
    full = respond(envelope, room)
    text == full or (full.size > room and is_refusal(text, envelope.id, "pad"))
  }

  // Padding is always enough, whatever the roof.
  claim if request.open(datagram) is some(envelope)
      and envelope.read() succeeds
      and datagram.size >= padded_request {
    result == respond(envelope, longest_reply)
  }

  // Nobody is given sheets for an overhang, a lap or a rib that's too small to be millimeters.
  claim if request.open(datagram) is some(envelope) and not could_be_millimeters(envelope.fields) {
    result is some(text) and "ERR ".bytes.is_prefix_of(text)
  }

  // Nor is anybody whose request has a mistyped name, which would leave a setting at its default.
  claim if request.open(datagram) is some(envelope) and has_mistyped_name(envelope.fields) {
    result is some(text) and "ERR ".bytes.is_prefix_of(text)
  }

  envelope = try request.open(datagram)
  room = size_limit.room_for_reply(datagram)
  text = respond(envelope, room)
  fitted = if text.size <= room { text } else { Refusal.pad.reply(envelope.id) }
  if fitted.size > room { panic("a verb and an id leave room to ask for padding") }
  fitted
}

fn respond(envelope: Envelope, room: Int) -> Text {
  // A request that can be read is answered from the plan for its own roof and stock. That doesn't
  // depend on the verb or the room, so a LIST and every page of CUTS are about the same sheets.
  claim if envelope.read() returns asked {
    if plan.places(asked.roof, asked.stock) > most_places {
      is_refusal(result, envelope.id, "too-many-sheets")
    } else {
      is_answer(result, envelope.id, asked.question, Plan.new(asked.roof, asked.stock))
    }
  }

  claim if envelope.read() fails refusal { is_refusal(result, envelope.id, refusal.words()) }
  claim if envelope.read() returns asked {
    result.size <= max(room, room_that_is_enough(envelope.id, asked.stock))
  }

  id = envelope.id
  asked = envelope.read() catch refusal { return refusal.reply(id) }
  roof_plan = Plan.new(asked.roof, asked.stock) catch _ { return Refusal.too_many_sheets.reply(id) }

  match asked.question {
    :list(shows_pitch) => list.fitted(id, roof_plan, shows_pitch, room)
    :cuts(first) if 1 <= first <= roof_plan.sheets.size =>
      cuts.page(id, roof_plan.sheets, roof_plan.stock, first, room)
    :cuts(_) => Refusal.invalid("from").reply(id)
  }
}
