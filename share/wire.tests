import codec
import random
import ./forest

fn with_parity(upload: UploadKey, number: u16, run: Run, form: Form = :plain) -> Request {
  bits = List.filled_by(form.width * block.encoded_size(run.count), i => u8.wrap(i))
  Request { tag: 1, upload, parity: Parity { block: number, slices: Slices { run, form, bits } } }
}

// The sample radio shares this code, so only fixed bytes would notice a change that shuts out real
// radios. These were worked out from README.md by a separate encoder.
expect codec.hex(protect("spruce"))
  == "59430278b2b5636e5542082d9481685d257dba3067cb8b0ad27c2974de9da9e373"

test "a header's fields are laid out as README.md says" {
  upload = UploadKey { crew: 0x0203, digest: 0x0405_0607_0809_0a0b, block_count: 0x0c0d }
  request = with_parity(upload, 0x010e, Run { first: 15, count: 16 })
  header = protect([1, 0, 1, 2, 3, 4, 5, 6, 7, 8, 9, 10, 11, 12, 13, 1, 14, 15, 16])
  expect request.encode() == header + List.filled_by(16 * 48, i => u8.wrap(i))
}

fn is_sent_as(answer: Answer, fields: [u8]) -> Bool {
  reply = Reply { tag: 0x0102, digest: 0x0304_0506_0708_090a, answer }
  reply.encode() == protect(concat([[1, 2, 3, 4, 5, 6, 7, 8, 9, 10], fields]))
}

test "a reply's fields are laid out as README.md says" {
  expect is_sent_as(:send(0x0b0c, Run { first: 13, count: 14 }), [0, 11, 12, 13, 14])
  expect is_sent_as(:received, [1, 0, 0, 0, 0])
  expect is_sent_as(:refused(:too_large), [2, 0, 0, 0, 0])
  expect is_sent_as(:refused(:bad_file), [3, 0, 0, 0, 0])
  expect is_sent_as(:refused(:damaged), [4, 0, 0, 0, 0])
  expect is_sent_as(:refused(:no_room), [5, 0, 0, 0, 0])
}

test "a request reads back as it was written, and is larger than any reply" (
  tag: u16,
  upload: UploadKey,
  number: u16,
  run: Run,
  form: Form,
) {
  request =
    each(Request { tag, upload }, with_parity(upload, number % upload.block_count, run, form))
  expect Request.decode(request.encode()) == request
  expect protected_size(reply_size) < request.encode().size <= max_request_size
}

test "parity is dropped if it's the wrong size, or for a block that the file doesn't have" (
  upload: UploadKey,
  run: Run,
  form: Form,
) {
  packet = with_parity(upload, 0, run, form).encode()
  expect Request.decode(packet[..packet.size - 1]) is none
  expect Request.decode(packet + [0]) is none
  expect Request.decode(packet[..form.width * protected_size(header_size)]) is none
  expect Request.decode(with_parity(upload, upload.block_count, run, form).encode()) is none
}

test "a header with any fields at all is read without a panic" (fields: [u8; 18], body: List<u8>) {
  // A body of a random size is seldom a request's, so this also tries the size that the header
  // gives.
  header = protect(concat([[version], fields]))
  slices = List.filled(48 * Int(fields[17]), u8(0))
  graded = weights.grade(header + slices, _ => 7)
  packet = each(header + body, header + slices, graded)
  written = Request.decode(packet)?.encode()
  expect written is none or written == packet or (written == header and packet == graded)
}

expect max_request_size == 4_896

test "a reply reads back as it was written, and is never taken for a request" (reply: Reply) {
  expect Reply.decode(reply.encode()) == reply
  expect Request.decode(reply.encode()) is none
}

test "stray bytes are neither a request nor a reply" (datagram: List<u8>) {
  expect Request.decode(datagram) is none and Reply.decode(datagram) is none
}

test "nearly every header outlasts 7% of its bits being flipped, and none is misread" {
  request = Request { tag: 1, upload: UploadKey { crew: 7, digest: 99, block_count: 2 } }
  var rng = random.new(1), recovered = 0
  for _ in 0..200 {
    heard = Request.decode(forest.garble(request.encode(), 0.07, edit rng)) else continue
    expect heard == request
    recovered += 1
  }

  expect recovered >= 190
}

test "a reply that's damaged beyond repair is dropped" (reply: Reply, seed: u32) {
  var rng = random.new(seed)
  expect Reply.decode(forest.garble(reply.encode(), 0.5, edit rng)) is none
}
