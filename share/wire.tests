test "a request reads back as it was written" (request: Request) {
  expect Request.decode(request.encode()) == request
}

test "a reply reads back as it was written, and is never taken for a request" (reply: Reply) {
  expect Reply.decode(reply.encode()) == reply
  expect Request.decode(reply.encode()) is none
}

test "stray bytes are neither a request nor a reply" (datagram: List<u8>) {
  expect Request.decode(datagram) is none and Reply.decode(datagram) is none
}
