// Sorts requests by how much work they may take, so that main can make the larger ones wait.
import ./plan
import ./request

pub type Workload = small | medium | large

// A small one's answer takes about a tenth of a millisecond.
pub fn of(datagram: [u8]) -> Workload {
  claim if result != :small {
    request.open(datagram) is some(envelope)
      and envelope.read() returns asked
      and plan.places(asked.roof, asked.stock) > 200
  }

  envelope = request.open(datagram) else return :small
  asked = envelope.read() catch _ { return :small }
  by_places(plan.places(asked.roof, asked.stock))
}

table by_places(places: Int) -> Workload {
  ..=200   => :small
  ..=1_000 => :medium
  else     => :large
}
