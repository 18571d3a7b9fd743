// Works out the reply to a datagram, from that datagram alone.
import decimal
import ./request

// Returns none if the datagram should get no reply.
pub fn answer(datagram: [u8]) -> Text? {
  envelope = try request.open(datagram)
  asked = envelope.read() catch refusal { return "ERR {envelope.id} {refusal.words()}\n" }
  "OK {envelope.id}\nm2 roof={square_meters(asked.roof.faces().sum(face => face.area()))}\n"
}

// To the nearest tenth.
fn square_meters(square_millimeters: Int) -> Text {
  decimal.text((square_millimeters + 50_000) / 100_000, 1)
}
