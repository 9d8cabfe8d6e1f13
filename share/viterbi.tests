import ./code { Run, every_slice }
import ./weights { Form }

// How well a message fits the votes, worked out from the encoder and not as the decoder does it.
fn fit(message: [u8], votes: Votes) -> Int {
  coded = code.encode(message, every_slice)
  var total = 0
  for position, tally in votes.tallies {
    total += if code.bit_at(coded, position) { tally } else { -tally }
  }

  total
}

fn decode_packet(message_size: Size, run: Run, packet: [u8], form: Form = :plain) -> List<u8> {
  var votes = Votes.new(message_size)
  votes.add(run, form, packet)
  decode(votes)
}

fn flip(edit packet: [u8], position: Size) { packet[position / 8] ^= u8(0x80) >> (position % 8) }

test "an undamaged message decodes from nine slices or more" (message: List<u8>) {
  run = Run { first: 0, count: each(9, 12, 24) }
  expect decode_packet(message.size, run, code.encode(message, run)) == message
}

test "no message of one byte fits any votes better" (packets: List<(Run, Form, [u8; 24])>) {
  var votes = Votes.new(1)
  for (run, form, packet) in packets { votes.add(run, form, packet) }

  best = List.filled_by(256, byte => fit([u8(byte)], votes)).max()
  expect best == fit(decode(votes), votes)
}

test "the message that was sent never fits better than the decoded one" (
  message: [u8; 15],
  run: Run,
  noise: [u8; 48],
) {
  var packet = code.encode(message, run), votes = Votes.new(message.size)
  for i, edit byte in packet { byte ^= noise[i] }

  votes.add(run, :plain, packet)
  expect fit(decode(votes), votes) >= fit(message, votes)
}

test "more slices correct more errors, wherever they fall" (message: [u8; 7], errors: [u8; 7]) {
  (count, correctable) = each((9, 1), (11, 2), (14, 3), (16, 4), (22, 6), (24, 7))
  run = Run { first: 0, count }
  var packet = code.encode(message, run)
  for error in errors[..correctable] { flip(edit packet, Int(error) % (8 * packet.size)) }

  expect decode_packet(message.size, run, packet) == message
}

test "a bit of weight 0 never sways what's decoded" (
  run: Run,
  packet: [u8; 192],
  guesses: [u8; 48],
) {
  var unsure = packet
  for bit in 0..8 * guesses.size {
    if not code.bit_at(guesses, bit) { continue }
    unsure[bit / 2] &= if bit % 2 == 0 { 0x8f } else { 0xf8 }
  }

  var flipped = copy unsure
  for bit in 0..8 * guesses.size {
    if code.bit_at(guesses, bit) { flip(edit flipped, 4 * bit) }
  }

  expect decode_packet(15, run, flipped, :graded) == decode_packet(15, run, unsure, :graded)
}
