// The Viterbi algorithm, which finds the message whose coded bits agree best with the votes.
//
// A state is the last six bits of a message, with the newest highest. At each step, only the best
// path into each state can be part of the best message, so the others are dropped.
import ./code { outputs, slice_of, state_count }
import ./votes { Votes }

// No path has this score. It's far below any sum of tallies, and far above where an Int ends.
const unreachable = -(1 << 60)

pub fn decode(votes: Votes) -> List<u8> {
  claim result.size == votes.bits_per_slice() - 1

  message_size = votes.bits_per_slice() - 1
  var scores = [unreachable; state_count], choices = List<u64>()
  scores[0] = 0
  for step in 0..8 * votes.bits_per_slice() {
    choices.push(extend_paths(edit scores, agreements(votes, step)))

    // The byte after the message is known to be zero.
    if step >= 8 * message_size {
      for state in state_count / 2..state_count { scores[state] = unreachable }
    }
  }

  trace_back(choices, message_size)
}

// Scores each value that a step's three coded bits could have, by the tallies of its 1s.
fn agreements(votes: Votes, step: Size) -> [Int; 8] {
  var scores = [0; 8]
  for generator, slices in slice_of {
    tally = votes.tallies[slices[step % 8] * votes.bits_per_slice() + step / 8]
    for coded in 0..8 {
      if ((coded >> generator) & 1) == 1 { scores[coded] += tally }
    }
  }

  scores
}

// Takes one step. Two windows lead to each state, and differ only in their oldest bit. The result
// has that bit of the better one, for each state.
fn extend_paths(edit scores: [Int; state_count], agreement: [Int; 8]) -> u64 {
  before = scores
  var choices: u64 = 0
  for state in 0..state_count {
    window = 2 * state
    by_zero = before[window % state_count] + agreement[outputs[window]]
    by_one = before[window % state_count + 1] + agreement[outputs[window + 1]]
    scores[state] = max(by_zero, by_one)
    choices |= (if by_one > by_zero { u64(1) } else { 0 }) << state
  }

  choices
}

// Follows the best path from its end, where the state is 0.
fn trace_back(choices: [u64], message_size: Size) -> List<u8> {
  claim result.size == message_size

  var message = List.filled(message_size, u8(0)), state = 0
  for step, choice in reverse choices {
    if state >= state_count / 2 { code.set_bit(edit message, step) }
    state = 2 * state % state_count + Int((choice >> state) & 1)
  }

  message
}
