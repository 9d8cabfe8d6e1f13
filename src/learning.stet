// Learns how many slices a crew should send in its first packet for a block.
//
// Too many waste airtime on every block, and too few waste a request. So the start rises quickly
// when a block needs more, and after a few that don't, it comes down until one does.
//
// The office may set a least start. That isn't saved, so it's applied each time a start is used.
import server/store
import /share/code { slice_count }

const fewest_slices = 9     // With fewer, the code can't correct anything.
const new_crew_slices = 12  // This holds back three quarters of the parity.
const recent_blocks = 4

pub type StartCount = Int where fewest_slices <= it <= slice_count

pub type Start {
  pub readonly slices: StartCount = new_crew_slices,

  // How many of the latest blocks decoded on the first try, with none between that didn't.
  pub readonly streak: Size = 0,
}

pub Start is store.Row

pub fn Start.new() -> Start { Start {} }

// What a block that hasn't been tried is asked for. A crew whose latest block decoded at once is
// never told to start with more, so the least start doesn't lift it.
pub fn Start.for_new_block(self, least: StartCount) -> StartCount {
  if @streak > 0 { @slices } else { max(@slices, least) }
}

// The start that a block goes by once it has failed, whatever the blocks before it did.
pub fn Start.for_failed_block(self, least: StartCount) -> StartCount { max(@slices, least) }

// Learns from a block that was accepted after that many attempts, with that many slices.
pub fn Start.learn(edit self, attempts: Size, slices_taken: Size, least: StartCount) {
  claim @streak == if attempts == 1 { old @streak + 1 } else { 0 }

  // However many blocks count as recent, a crew whose latest decoded at once doesn't start with
  // more than before, or with more than that block needed unless that's too few to correct with.
  claim if @streak > 0 {
    @slices <= (old self).for_new_block(least) and @slices <= max(slices_taken, 9)
  }

  // A start comes down below the least start only to what has just decoded at once, and only a run
  // of first tries stays below it.
  claim @slices >= least
    or (@streak > 0 and @slices == max(slices_taken, 9))
    or (old @streak > 0 and @streak > 0 and @slices == old @slices)

  // A crew isn't left sending too much, or too little, and isn't sent past what it needed.
  claim if @streak >= 4 { @slices < old @slices or @slices <= least }
  claim if attempts > 1 and slices_taken > max(old @slices, least) {
    (@slices > max(old @slices, least) or @slices == 24) and @slices <= slices_taken
  }

  if attempts == 1 {
    start = @for_new_block(least)
    @streak += 1
    lowered = if @streak >= recent_blocks and start > least { start - 1 } else { start }

    // The crew may have been asked under a lower least start, so what it sent outranks this one.
    @slices = max(min(lowered, slices_taken), fewest_slices)
  } else {
    start = @for_failed_block(least)
    @streak = 0
    halfway = (start + slices_taken).ceil_div(2)
    @slices = halfway.clamp(start, slice_count)
  }
}
