// Decides when the sample radio gives up. The protocol leaves that to each radio.
import /share/wire { Answer }

// The radio gives up after this many requests in a row that get it no further.
const max_stalls = 60

pub type Progress { latest: Answer? = none, stalls: Int = 0 }

pub fn Progress.new() -> Progress { Progress {} }

// Takes in the answer to a request, if one came. The server asks for new slices after a fade,
// though the block is no nearer to decoding, so a request for `lost_block` isn't progress.
pub fn Progress.note(edit self, answer: Answer?, lost_block: u16?) {
  is_in_fade = answer is some(:send(number, _)) and number == lost_block
  @stalls = if answer is none or answer == @latest or is_in_fade { @stalls + 1 } else { 0 }
  @latest = answer else @latest
}

pub fn Progress.has_stopped(self) -> Bool { @stalls >= max_stalls }
