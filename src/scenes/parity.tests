// How a block's packets are combined, and which slices are asked for next.
import tasks
import server/scenarios
import /share/code { Run }
import /share/weights
import /share/wire { Answer }
import ./helpers {
  answer_to, exchange, flipped, graded, long, lose_power_and_restart, plot, restart_under, ridge,
  with_server,
}

with scenarios

// ## Combining packets

// Fewer than eight slices hold fewer bits than a block has, so these can't decode alone.
test "parity from before a power failure is combined with what comes after" {
  with_server(() => {
    expect plot.send(0, 0, 6) == :send(0, Run { first: 6, count: 1 })
    lose_power_and_restart()
    expect plot.ask() == :send(0, Run { first: 6, count: 1 })
    expect plot.send(0, 6, 3) is some(:send(1, _))
    expect plot.send(1, 0, 9) == :received
  })
}

test "changing the least start loses no accepted block, and no parity" {
  (earlier, later) = each((none, some(16)), (some(16), some(24)), (some(16), none))
  with_server(() => {
    restart_under(earlier)
    expect plot.send(0, 0, 9) is some(:send(1, _))
    expect plot.send(1, 0, 6) == :send(1, Run { first: 6, count: 1 })
    restart_under(later)
    expect plot.send(1, 6, 3) == :received and plot.is_delivered()
  })
}

test "parity for another block doesn't disturb the one that's wanted" {
  with_server(() => {
    expect plot.send(1, 0, 24) is some(:send(0, Run { first: 0, .. }))
    expect plot.send(0, 0, 9) is some(:send(1, _))
    expect plot.send(1, 0, 6) == :send(1, Run { first: 6, count: 1 })
    expect plot.send(0, 0, 24) == :send(1, Run { first: 6, count: 1 })
    expect plot.send(1, 6, 3) == :received
  })
}

test "packets for one block that arrive at once are all used" {
  with_server(() => {
    _ = simulate(only: [], () => tasks.map_index(3, i => plot.send(0, 3 * i, 3)))
    expect plot.ask() is some(:send(1, _))
  })
}

// ## Weights

fn with_every_fifth_flipped(bits: [u8]) -> List<u8> {
  var heard = copy bits
  for bit in 0..8 * bits.size by 5 { heard[bit / 8] ^= u8(0x80) >> (bit % 8) }

  heard
}

test "guesses don't outvote clear bits, in a header or in a block" {
  with_server(() => {
    (header, parity) = ridge.packet(0, 0, 24)
    parts = [header, parity].map(part => with_every_fifth_flipped(part))
    expect exchange("gateway", parts[0] + parts[1]).is_empty()

    packet = parts.flat_map(part => weights.grade(part, bit => if bit % 5 == 0 { 1 } else { 7 }))
    expect answer_to(packet) == :send(1, Run { first: 0, count: 12 })
  })
}

test "a plain bit is outvoted by one of weight 5, and not by one of weight 3" {
  (weight, answer) = each(
    (5, Answer.send(1, Run { first: 0, count: 12 })),
    (3, Answer.send(0, Run { first: 12, count: 1 })),
  )
  restarts = each(false, true)
  with_server(() => {
    (header, parity) = ridge.packet(0, 0, 12)
    expect answer_to(header + flipped(parity)) == :send(0, Run { first: 12, count: 1 })
    if restarts { lose_power_and_restart() }
    expect ridge.send_graded(0, 0, 12, _ => u8(weight)) == answer
  })
}

test "faded packets still vote" {
  restarts = each(false, true)
  with_server(() => {
    expect ridge.send_graded(0, 0, 12, bit => u8(bit % 2)) == :send(0, Run { first: 12, count: 7 })
    if restarts { lose_power_and_restart() }
    expect ridge.send_graded(0, 0, 12, bit => u8(1 - bit % 2))
      == :send(1, Run { first: 0, count: 12 })
  })
}

// ## What's asked for after a failure

test "a failed block is asked for the slices that follow, however often the radio asks" {
  with_server(() => {
    expect long.send(0, 0, 6) == :send(0, Run { first: 6, count: 1 })
    expect long.ask() == :send(0, Run { first: 6, count: 1 })
    expect long.send(0, 6, 1) == :send(0, Run { first: 7, count: 1 })
  })
}

test "a packet has faded if its parity's weights average less than 1, and not if exactly 1" {
  (first_weight, count) = each((1, 1), (0, 7))
  with_server(() => {
    (header, parity) = ridge.packet(0, 0, 12)
    heard = weights.grade(flipped(parity), bit => if bit == 0 { u8(first_weight) } else { 1 })
    expect answer_to(graded(header) + heard) == :send(0, Run { first: 12, count })
  })
}

test "after a fade, the rest of the start is asked for, and the start doesn't rise" {
  restarts = each(false, true)
  with_server(() => {
    expect ridge.send_graded(0, 0, 12, _ => 0) == :send(0, Run { first: 12, count: 7 })
    if restarts { lose_power_and_restart() }
    expect ridge.send(0, 12, 7) == :send(0, Run { first: 19, count: 5 })
    if restarts { lose_power_and_restart() }
    expect ridge.send(0, 19, 5) == :send(1, Run { first: 0, count: 12 })
  })
}
