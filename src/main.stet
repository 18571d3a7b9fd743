// sheets --listen HOST:PORT
//
// Answers each UDP datagram that describes a roof with one that lists the sheets to order, or says
// how to cut them. It keeps nothing between requests, so a client that hears nothing just sends its
// request again.

import cli
import io
import net
import semaphore { Semaphore }
import serving
import tasks
import ./reply
import ./workload

claim never uses Udp.reply except [handle_datagram]

// This rules out its other forms, such as `reply_all`, which handle_datagram's claims wouldn't see.
claim never uses Udp.reply except [Udp.reply]

const max_request_size = 1500

// A medium roof can take two milliseconds, and a large one a tenth of a second and a few megabytes.
// So those take turns, or a flood of them would hold up every house and fill the memory. Each size
// has a line of its own, so that a school doesn't wait behind a flood of warehouses.
shared port MediumTurn = Semaphore
shared port LargeTurn = Semaphore
const max_wait_for_turn = 2s

// A turn begins with a rest, in which the requests that have arrived are read. Without it, a short
// turn would end before it paused, so no line would form, and houses would wait in the socket
// behind the flood.
const rest_before_turn = 1ms

// Each one that waits holds a worker, and a small machine has only 512 of those.
shared port MediumLine = Semaphore
shared port LargeLine = Semaphore
const max_in_medium_line = 128
const max_in_large_line = 256

data Options is cli.Cli {
  listen: net.Address,  // where requests arrive, over UDP
}

data Datagram { sender: net.Peer, bytes: List<u8> }

fn next_datagram(socket: net.Socket) -> tasks.Next<Datagram> {
  var bytes = List<u8>()
  match Udp.receive(socket, edit bytes, max_request_size) {
    :ok(_, sender) => :ok(Datagram { sender, bytes })
    :refused | :timed_out => :not_yet
    :closed | :canceled | :malformed => :done
  }
}

// The roof was refused a place in line, or it had one and waited two seconds for its turn. A
// shutdown ends either wait in the same way.
spec fn has_missed_turn() -> Bool {
  (semaphore.with_permit(timeout: 0s) failed _ and semaphore.with_permit.calls.size == 1)
    or semaphore.with_permit(timeout: 2s) failed _
}

fn answer_in_turn(bytes: [u8]) -> Text? {
  claim if result is some(text) { reply.answer(bytes) == text }
  claim result == reply.answer(bytes) or has_missed_turn()

  match workload.of(bytes) {
    :small => reply.answer(bytes)
    :medium => answer_from_line(MediumLine, MediumTurn, bytes)
    :large => answer_from_line(LargeLine, LargeTurn, bytes)
  }
}

// A roof that doesn't get a turn gets no reply, and its client sends it again.
fn answer_from_line(line: port Semaphore, turn: port Semaphore, bytes: [u8]) -> Text? {
  claim if result is some(text) { reply.answer(bytes) == text }
  claim result == reply.answer(bytes) or has_missed_turn()

  semaphore.with_permit(line, 0s, () => {
    semaphore.with_permit(turn, max_wait_for_turn, () => {
      _ = tasks.sleep(rest_before_turn)
      serving.yielding(() => reply.answer(bytes))
    })
  }) catch tasks.CancelReason(_) {
    none
  }
}

fn handle_datagram(socket: net.Socket, datagram: Datagram) {
  claim Udp.reply.calls.size <= 1
  claim before Udp.reply(_, to, bytes) {
    to == datagram.sender and bytes.size <= 1200 and bytes.size <= 3 * datagram.bytes.size
  }

  // What's sent depends on the request alone.
  claim before Udp.reply(_, _, bytes) {
    reply.answer(datagram.bytes) is some(text) and text == bytes
  }

  // Only a roof that has to take its turn can go unanswered.
  claim if reply.answer(datagram.bytes) is not none and workload.of(datagram.bytes) == :small {
    Udp.reply called
  }

  // Even that one is answered, unless it misses its turn.
  claim if reply.answer(datagram.bytes) is not none { Udp.reply called or has_missed_turn() }

  text = answer_in_turn(datagram.bytes) else return

  // A reply that can't be sent is like one that's lost on the way.
  _ = Udp.reply(socket, datagram.sender, text)
}

// Returns true if it was canceled, and false if the socket failed.
fn serve(socket: net.Socket) -> Bool {
  with MediumTurn = Semaphore.new(1),
      MediumLine = Semaphore.new(max_in_medium_line),
      LargeTurn = Semaphore.new(1),
      LargeLine = Semaphore.new(max_in_large_line) {
    tasks.workers<Datagram>(
      limits: tasks.request_limits,
      () => next_datagram(socket),
      datagram => handle_datagram(socket, datagram),
    )
  }

  tasks.is_canceled()
}

fn main() -> u8 {
  Options { listen: address } = cli.read<Options>("sheets") catch e { return cli.report(e) }
  _serving = serving.begin()
  socket = net.listen_udp(address.host, address.port) catch e { return io.report(1, "sheets: {e}") }
  Console.line("listening on {address}")
  was_told_to_stop = tasks.cancel_when(() => serve(socket), () => { _ = Signal.wait_for_term() })
  if was_told_to_stop { 0 } else { io.report(1, "sheets: the socket failed") }
}
