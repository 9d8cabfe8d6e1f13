// Which datagrams get a reply.
import server/scenarios { becomes_true, set_disk_fault }
import /share/checksum
import /share/code { Run }
import /share/wire { Request }
import ./helpers { answer_to, exchange, graded, plot, ridge, saved_rows, with_server }

with scenarios

test "a radio that asks is told what to send, and the upload begins with its first parity" {
  with_server(() => {
    expect plot.ask() == :send(0, Run { first: 0, count: 12 })
    expect plot.request(none, tag: 2) == :send(0, Run { first: 0, count: 12 })
    expect saved_rows().uploads == 0
    expect plot.send(0, 0, 6) is some(:send(0, _))
    expect saved_rows().uploads == 1
  })
}

test "a datagram that isn't a request gets no reply" {
  with_server(() => {
    expect exchange("stranger", "hello").is_empty()
    expect exchange("stranger", List.filled(wire.max_request_size, u8(0))).is_empty()
    expect exchange("stranger", List.filled(9_000, u8(1))).is_empty()
    expect plot.ask() is not none
  })
}

// A header with these fields and the right checksum, and then that many slices of zeros.
fn packet_with(
  version: u8 = 1,
  blocks: u8 = 2,
  block: u8 = 0,
  first: u8 = 0,
  count: u8 = 0,
) -> List<u8> {
  tag_crew_and_digest = List.filled(12, u8(1))
  header = concat([[version], tag_crew_and_digest, [0, blocks, 0, block, first, count]])
  code.encode(checksum.append(header), code.every_slice) + List.filled(48 * Int(count), u8(0))
}

test "a header with a field that's out of range gets no reply, though its checksum is right" {
  with_server(() => {
    for dropped in [
      packet_with(version: 2),
      packet_with(blocks: 0),
      packet_with(block: 1),
      packet_with(first: 24, count: 1),
      packet_with(count: 25),
    ] {
      expect exchange("gateway", dropped).is_empty()
    }

    for answered in [packet_with(), packet_with(first: 23, count: 1), packet_with(count: 24)] {
      expect answer_to(answered) is some(:send(0, _))
    }
  })
}

test "a graded packet is answered, unless its size is wrong or its header says nothing" {
  with_server(() => {
    question = graded(Request { tag: 1, upload: ridge.transfer.key }.encode())
    expect question.size == 288 and answer_to(question) == :send(0, Run { first: 0, count: 12 })

    (header, parity) = ridge.packet(0, 0, 12)
    packet = graded(header + parity)
    for dropped in [
      packet + [0],
      copy packet[..packet.size - 1],
      graded(header, 0) + graded(parity),
      graded(header) + parity,
      header + graded(parity),
    ] {
      expect exchange("gateway", dropped).is_empty()
    }

    expect packet.size == 2_592 and answer_to(packet) == :send(1, Run { first: 0, count: 12 })
  })
}

test "parity that can't be saved isn't answered" {
  with_server(() => {
    set_disk_fault(:full)
    expect plot.send(0, 0, 9) is none
    set_disk_fault(:ok)
    expect becomes_true(1m, () => plot.upload() == :received)
    expect plot.is_delivered()
  })
}
