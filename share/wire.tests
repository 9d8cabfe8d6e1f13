import random
import ./forest

test "a request reads back as it was written" (request: Request) {
  expect Request.decode(request.encode()) == request
}

test "a reply reads back as it was written, and is never taken for a request" (reply: Reply) {
  expect Reply.decode(reply.encode()) == reply
  expect Request.decode(reply.encode()) is none
}

test "stray bytes are neither a request nor a reply" (datagram: List<u8>) {
  expect Request.decode(datagram) is none and Reply.decode(datagram) is none
}

test "nearly every header outlasts 7% of its bits being flipped, and none is misread" {
  request = Request { tag: 1, upload: UploadKey { crew: 7, digest: 99, block_count: 2 } }
  var rng = random.new(1), recovered = 0
  for _ in 0..200 {
    heard = Request.decode(forest.garble(request.encode(), 0.07, edit rng)) else continue
    expect heard == request
    recovered += 1
  }

  expect recovered >= 190
}

test "a reply that's damaged beyond repair is dropped" (reply: Reply, seed: u32) {
  var rng = random.new(seed)
  expect Reply.decode(forest.garble(reply.encode(), 0.5, edit rng)) is none
}
