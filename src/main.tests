// These tests run the real main on a simulated network, disk and clock.
import server/scenarios { checkpoint, send_sigterm, stored_rows, udp_connect_to, write_bytes }
import /share/wire { Answer, Reply, Request, UploadKey }

with scenarios

fn with_server(scene: fn()) {
  scenarios.run(main, settings: ["--listen", "127.0.0.1:8090"], scene)
}

// Sends a datagram from the named radio, and returns the one that comes back, if any.
fn exchange(radio: Str, datagram: [u8]) -> List<u8> {
  udp_connect_to(radio, 8090)
  write_bytes(radio, datagram, 1s).bytes()
}

fn ask(request: Request) -> Answer? {
  reply = try Reply.decode(exchange("crew-{request.upload.crew}", request.encode()))
  expect reply.tag == request.tag and reply.digest == request.upload.digest
  reply.answer
}

const upload = UploadKey { crew: 7, digest: 99, block_count: 2 }

test "an offer begins one upload, however often it's repeated" {
  with_server(() => {
    expect ask(Request { tag: 1, upload }) == :send(0)
    expect ask(Request { tag: 2, upload }) == :send(0)
    expect stored_rows("uploads").size == 1
  })
}

test "a datagram that isn't a request gets no reply" {
  with_server(() => {
    expect exchange("stranger", "hello").is_empty()
    expect exchange("stranger", List.filled(wire.max_request_size, u8(0))).is_empty()
    expect exchange("stranger", List.filled(9_000, u8(1))).is_empty()
    expect ask(Request { tag: 1, upload }) is not none
  })
}

test "the server stops promptly when it's told to" {
  with_server(() => {
    since = checkpoint()
    send_sigterm()
    expect since.exit_codes() == [0] and checkpoint().at - since.at < 1000
  })
}
