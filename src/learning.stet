// Learns how many slices a crew should send in its first packet for a block.
//
// Too many waste airtime on every block, and too few waste a request. So the start rises quickly
// when a block needs more, and after a few that don't, it comes down until one does.
import server/store
import /share/code { slice_count }

const fewest_slices = 9     // With fewer, the code can't correct anything.
const new_crew_slices = 12  // This holds back three quarters of the parity.
const recent_blocks = 4

pub type StartCount = Int where fewest_slices <= it <= slice_count

pub type Start {
  pub readonly slices: StartCount = new_crew_slices,

  // How many of the latest blocks decoded on the first try, with none between that didn't.
  pub readonly streak: Size = 0,
}

pub Start is store.Row

pub fn Start.new() -> Start { Start {} }

// Learns from a block that was accepted after that many attempts, with that many slices.
pub fn Start.learn(edit self, attempts: Size, slices_used: Size) {
  claim @streak == if attempts == 1 { old @streak + 1 } else { 0 }

  // However many blocks count as recent, a crew whose latest decoded at once doesn't start with
  // more than before, or with more than that block needed.
  claim if @streak > 0 { @slices <= old @slices and @slices <= max(slices_used, 9) }

  // A crew isn't left sending too much, or too little, and isn't sent past what it needed.
  claim if @streak >= 4 { @slices < old @slices or @slices == 9 }
  claim if attempts > 1 and slices_used > old @slices {
    (@slices > old @slices or @slices == 24) and @slices <= slices_used
  }

  if attempts == 1 {
    @streak += 1
    lowered = if @streak >= recent_blocks { @slices - 1 } else { @slices }
    @slices = max(min(lowered, slices_used), fewest_slices)
  } else {
    @streak = 0
    halfway = (@slices + slices_used).ceil_div(2)
    @slices = halfway.clamp(@slices, slice_count)
  }
}
