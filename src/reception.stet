// The attempts at one block that hasn't been accepted yet.
part upgrade/unweighted_bits

import server/store
import /share/block { Block, Slices }
import /share/checksum
import /share/code { Run, SliceNumber, slice_count }
import /share/viterbi
import /share/votes { Votes }
import /share/weights
import ./learning { StartCount }

const max_extra_slices = 7  // Eight are the size of a block.

// It's saved, by the line in upgrade/unweighted_bits.stet.
pub type Reception {
  pub readonly votes: Votes,
  pub readonly attempts: Size = 0,

  // How far the radio has got through the slices, counting on when they begin again. A packet that
  // doesn't go on from here, such as a late copy, casts its votes but doesn't add to this.
  pub readonly slices_in_turn: Size = 0,

  // The slices that have arrived, whether or not they came in turn, apart from those that faded.
  pub readonly arrived: Set<SliceNumber> = Set(),

  // Whether any packet has faded, and how many of `slices_in_turn` were in such packets.
  pub readonly had_faded_packet: Bool = false,
  pub readonly faded_slices_in_turn: Size = 0,
} where votes.bits_per_slice() == block.size + 1

pub fn Reception.new() -> Reception {
  claim result.attempts == 0 and result.slices_in_turn == 0 and result.arrived.is_empty()
  claim not result.had_faded_packet and result.faded_slices_in_turn == 0
  claim every tally in result.votes.tallies { tally == 0 }

  Reception { votes: Votes.new(block.size) }
}

// Adds what was heard to all that came before, and returns the block if it now decodes.
pub fn Reception.attempt(edit self, heard: Slices) -> Block? {
  claim votes.combines(@votes.tallies, old @votes.tallies, heard.run, heard.form, heard.bits)
  claim (result is not none) == checksum.passes(viterbi.decode(@votes))
  claim if result is some(accepted) { accepted.bytes == viterbi.decode(@votes) }
  claim @attempts == old @attempts + 1
  claim @slices_in_turn
    == old @slices_in_turn
      + if heard.run.first == old @slices_in_turn % 24 { heard.run.count } else { 0 }
  claim if old @slices_in_turn == 0 and (old @arrived).is_empty() {
    @slices_taken() <= heard.run.count
  }

  // A faded packet adds nothing to what the block has taken, unless it's the first and is enough.
  claim if weights.has_faded(heard.form, heard.bits) and (result is none or old @attempts > 0) {
    @had_faded_packet
      and @slices_taken() == (old self).slices_taken()
      and identical(@arrived, old @arrived)
  } else {
    @had_faded_packet == old @had_faded_packet
      and @faded_slices_in_turn == old @faded_slices_in_turn
      and @slices_taken() >= heard.run.count
      and every number: SliceNumber {
        @arrived.has(number) == ((old @arrived).has(number) or heard.run.has(number))
      }
  }

  @votes.add(heard.run, heard.form, heard.bits)
  @attempts += 1
  decoded = Block.check(viterbi.decode(@votes))

  in_turn = if heard.run.first == @slices_in_turn % slice_count { heard.run.count } else { 0 }
  @slices_in_turn += in_turn
  is_first_try = decoded is not none and @attempts == 1
  if heard.form.has_faded(heard.bits) and not is_first_try {
    @had_faded_packet = true
    @faded_slices_in_turn += in_turn
  } else {
    @arrived.add_all(heard.run.numbers())
  }

  decoded
}

// What the block has taken so far, which its crew's start is learned from.
pub fn Reception.slices_taken(self) -> Size {
  max(@slices_in_turn - @faded_slices_in_turn, @arrived.size)
}

// The slices to ask for after a failed attempt. Asking for one at a time would waste none, but each
// request costs nearly three slices of header and reply, so the steps grow for a stubborn block.
// A fade says little about the block, so after one the crew's start is still the best guess.
pub fn Reception.more(self, start: StartCount) -> Run {
  claim result.first == @slices_in_turn % slice_count
  claim result.count == 1
    or 8 * result.count <= @slices_in_turn
    or (@had_faded_packet and @slices_taken() + result.count <= start)

  // However stubborn a block is, a radio is never asked for as much as the block itself again.
  claim block.encoded_size(result.count) < block.size

  step = @slices_in_turn / 8
  count = if @had_faded_packet { max(step, start - @slices_taken()) } else { step }
  Run { first: @slices_in_turn % slice_count, count: count.clamp(1, max_extra_slices) }
}
