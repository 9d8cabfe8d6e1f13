// Which datagrams get a reply.
import server/scenarios { becomes_true, set_disk_fault }
import /share/code { Run }
import /share/wire { Request }
import ./helpers { answer_to, exchange, graded, plot, ridge, saved_rows, with_server }

with scenarios

test "an offer is told what to send, and the upload begins with its first parity" {
  with_server(() => {
    expect plot.ask() == :send(0, Run { first: 0, count: 12 })
    expect plot.request(none, tag: 2) == :send(0, Run { first: 0, count: 12 })
    expect saved_rows().uploads == 0
    expect plot.send(0, 0, 6) is some(:send(0, _))
    expect saved_rows().uploads == 1
  })
}

test "a datagram that isn't a request gets no reply" {
  with_server(() => {
    expect exchange("stranger", "hello").is_empty()
    expect exchange("stranger", List.filled(wire.max_request_size, u8(0))).is_empty()
    expect exchange("stranger", List.filled(9_000, u8(1))).is_empty()
    expect plot.ask() is not none
  })
}

test "a graded packet is answered, unless its size is wrong or its header says nothing" {
  with_server(() => {
    offer = graded(Request { tag: 1, upload: ridge.transfer.key }.encode())
    expect offer.size == 288 and answer_to(offer) == :send(0, Run { first: 0, count: 12 })

    (header, parity) = ridge.packet(0, 0, 12)
    packet = graded(header + parity)
    for dropped in [
      packet + [0],
      copy packet[..packet.size - 1],
      graded(header, 0) + graded(parity),
      graded(header) + parity,
      header + graded(parity),
    ] {
      expect exchange("gateway", dropped).is_empty()
    }

    expect packet.size == 2_592 and answer_to(packet) == :send(1, Run { first: 0, count: 12 })
  })
}

test "parity that can't be saved isn't answered" {
  with_server(() => {
    set_disk_fault(:full)
    expect plot.send(0, 0, 9) is none
    set_disk_fault(:ok)
    expect becomes_true(1m, () => plot.upload() == :received)
    expect plot.is_delivered()
  })
}
