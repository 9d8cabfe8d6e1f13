// Everything that has been heard of one message. Each time that a coded bit arrives, it casts a
// vote: its weight is added if it was heard as 1, and taken away if as 0. A bit that hasn't been
// sent stays at 0.
import server/store
import ./code { Run, slice_count }
import ./weights { Form }

// There's a tally for each bit of slice 0, then for each of slice 1, and so on.
pub type Votes { pub readonly tallies: List<i32> }
  where tallies.size >= slice_count and tallies.size % slice_count == 0

pub Votes is store.Row

pub fn Votes.new(message_size: Size) -> Votes {
  claim result.bits_per_slice() == message_size + 1
  claim every tally in result.tallies { tally == 0 }

  Votes { tallies: List.filled(slice_count * code.bits_per_slice(message_size), i32(0)) }
}

pub fn Votes.of(take tallies: List<i32>) -> Votes {
  require tallies.size >= slice_count and tallies.size % slice_count == 0

  Votes { tallies }
}

pub fn Votes.bits_per_slice(self) -> Size { @tallies.size / slice_count }

// Where the bit for one of `size` tallies comes in a packet that begins with the run's first slice.
pub spec fn place_in_packet(run: Run, size: Int, position: Int) -> Int {
  start = run.first * (size / slice_count)
  if position >= start { position - start } else { position + size - start }
}

// The vote that a packet casts on one of `size` tallies.
pub spec fn vote_of(run: Run, form: Form, packet: [u8], size: Int, position: Int) -> Int {
  bit = place_in_packet(run, size, position)
  if bit < run.count * (size / slice_count) { weights.vote_at(form, packet, bit) } else { 0 }
}

// `after` has all the votes of `before`, and those of the packet.
pub spec fn combines(after: [i32], before: [i32], run: Run, form: Form, packet: [u8]) -> Bool {
  after.size == before.size and every position in 0..before.size {
    after[position] == before[position] + vote_of(run, form, packet, before.size, position)
  }
}

// Counts a packet, which is what was heard of the run's slices.
pub fn Votes.add(edit self, run: Run, form: Form, packet: [u8]) {
  require 8 * packet.size >= form.width * run.count * @bits_per_slice()
  claim combines(@tallies, old @tallies, run, form, packet)

  size = @tallies.size
  start = run.first * @bits_per_slice()
  for bit in 0..run.count * @bits_per_slice() {
    invariant every at in 0..size {
      is_counted = place_in_packet(run, size, at) < bit
      @tallies[at]
        == (old @tallies)[at] + (if is_counted { vote_of(run, form, packet, size, at) } else { 0 })
    }

    position = if start + bit < size { start + bit } else { start + bit - size }
    @tallies[position] += form.vote(packet, bit)
  }
}

test "votes add up, and a run wraps around to the first slice" {
  var votes = Votes.new(0)
  votes.add(Run { first: 0, count: 3 }, :plain, [0b101_00000])
  votes.add(Run { first: 23, count: 4 }, :plain, [0b1100_1111])
  expect votes.tallies == [8, -8, 0] + List.filled(20, i32(0)) + [4]
}

test "graded and plain votes add up together, each with its weight" {
  var votes = Votes.new(0)
  votes.add(Run { first: 0, count: 3 }, :plain, [0b101_00000])
  votes.add(Run { first: 23, count: 4 }, :graded, [0xf2, 0x85])
  expect votes.tallies == [2, -4, -1] + List.filled(20, i32(0)) + [7]
}
