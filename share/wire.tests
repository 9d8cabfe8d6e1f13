import random
import ./forest

fn with_parity(upload: UploadKey, number: u16, run: Run) -> Request {
  slices = Slices { run, bits: List.filled_by(block.encoded_size(run.count), i => u8.wrap(i)) }
  Request { tag: 1, upload, parity: Parity { block: number, slices } }
}

test "a request reads back as it was written, and is larger than any reply" (
  tag: u16,
  upload: UploadKey,
  number: u16,
  run: Run,
) {
  request = each(Request { tag, upload }, with_parity(upload, number % upload.block_count, run))
  expect Request.decode(request.encode()) == request
  expect protected_size(reply_size) < request.encode().size <= max_request_size
}

test "parity is dropped if it's the wrong size, or for a block that the file doesn't have" (
  upload: UploadKey,
  run: Run,
) {
  packet = with_parity(upload, 0, run).encode()
  expect Request.decode(packet[..packet.size - 1]) is none
  expect Request.decode(packet + [0]) is none
  expect Request.decode(packet[..protected_size(header_size)]) is none
  expect Request.decode(with_parity(upload, upload.block_count, run).encode()) is none
}

test "a header with any fields at all is read without a panic" (fields: [u8; 18], body: List<u8>) {
  packet = protect(concat([[version], fields])) + body
  if Request.decode(packet) is some(request) { expect request.encode() == packet }
}

test "a reply reads back as it was written, and is never taken for a request" (reply: Reply) {
  expect Reply.decode(reply.encode()) == reply
  expect Request.decode(reply.encode()) is none
}

test "stray bytes are neither a request nor a reply" (datagram: List<u8>) {
  expect Request.decode(datagram) is none and Reply.decode(datagram) is none
}

test "nearly every header outlasts 7% of its bits being flipped, and none is misread" {
  request = Request { tag: 1, upload: UploadKey { crew: 7, digest: 99, block_count: 2 } }
  var rng = random.new(1), recovered = 0
  for _ in 0..200 {
    heard = Request.decode(forest.garble(request.encode(), 0.07, edit rng)) else continue
    expect heard == request
    recovered += 1
  }

  expect recovered >= 190
}

test "a reply that's damaged beyond repair is dropped" (reply: Reply, seed: u32) {
  var rng = random.new(seed)
  expect Reply.decode(forest.garble(reply.encode(), 0.5, edit rng)) is none
}
