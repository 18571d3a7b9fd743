// Limits the size of a reply, in bytes.

// This crosses a mobile network without being split into fragments.
const max_reply_size = 1200

// The sender's address may be forged, so a reply mustn't be much larger than its request.
const max_amplification = 3

pub fn room_for_reply(datagram: [u8]) -> Int {
  min(max_reply_size, max_amplification * datagram.size)
}
