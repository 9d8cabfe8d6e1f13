// These tests run the real main on a simulated network, disk and clock.
import tasks
import server/scenarios {
  checkpoint, power_loss, start, send_sigterm, stored_rows, udp_connect_to, write_bytes,
}
import /share/code { Run }
import /share/survey { Survey }
import /share/transfer { Transfer }
import /share/wire { Answer, Reply, Request }

with scenarios

fn with_server(scene: fn()) {
  scenarios.run(main, settings: ["--listen", "127.0.0.1:8090"], scene)
}

// Sends a datagram from the named radio, and returns the one that comes back, if any.
fn exchange(radio: Str, datagram: [u8]) -> List<u8> {
  udp_connect_to(radio, 8090)
  write_bytes(radio, datagram, 1s).bytes()
}

// Requests with different tags come from different ports, so they can be made at once.
fn ask(request: Request) -> Answer? {
  reply = try Reply.decode(exchange("radio-{request.tag}", request.encode()))
  expect reply.tag == request.tag and reply.digest == request.upload.digest
  reply.answer
}

// This takes two blocks.
const plot = Survey { name: "plot.csv", contents: copy "oak,41,18.5\n".repeat(40).bytes }
const plot_transfer = Transfer(7, plot)
const upload = plot_transfer.key

test "an offer begins one upload, however often it's repeated" {
  with_server(() => {
    expect ask(Request { tag: 1, upload }) == :send(0, Run { first: 0, count: 12 })
    expect ask(Request { tag: 2, upload }) == :send(0, Run { first: 0, count: 12 })
    expect stored_rows("uploads").size == 1
  })
}

fn send_slices(number: u16, first: code.SliceNumber, count: code.SliceCount) -> Answer? {
  parity = plot_transfer.parity(number, Run { first, count })
  ask(Request { tag: u16(first), upload, parity })
}

// Fewer than eight slices hold fewer bits than a block has, so these can't decode alone.
test "parity from before a power failure is combined with what comes after" {
  with_server(() => {
    expect send_slices(0, 0, 6) == :send(0, Run { first: 6, count: 1 })
    power_loss()
    start([])
    expect ask(Request { tag: 2, upload }) == :send(0, Run { first: 6, count: 1 })
    expect send_slices(0, 6, 3) is some(:send(1, _))
    expect send_slices(1, 0, 9) == :received
  })
}

test "parity for another block doesn't disturb the one that's wanted" {
  with_server(() => {
    expect send_slices(1, 0, 24) is some(:send(0, Run { first: 0, .. }))
    expect send_slices(0, 0, 9) is some(:send(1, _))
    expect send_slices(1, 0, 6) == :send(1, Run { first: 6, count: 1 })
    expect send_slices(0, 0, 24) == :send(1, Run { first: 6, count: 1 })
    expect send_slices(1, 6, 3) == :received
  })
}

test "packets for one block that arrive at once are all used" {
  with_server(() => {
    _ = simulate(only: [], () => tasks.map_index(3, i => send_slices(0, 3 * i, 3)))
    expect ask(Request { tag: 2, upload }) is some(:send(1, _))
  })
}

test "a datagram that isn't a request gets no reply" {
  with_server(() => {
    expect exchange("stranger", "hello").is_empty()
    expect exchange("stranger", List.filled(wire.max_request_size, u8(0))).is_empty()
    expect exchange("stranger", List.filled(9_000, u8(1))).is_empty()
    expect ask(Request { tag: 1, upload }) is not none
  })
}

test "the server stops promptly when it's told to" {
  with_server(() => {
    since = checkpoint()
    send_sigterm()
    expect since.exit_codes() == [0] and checkpoint().at - since.at < 1000
  })
}
