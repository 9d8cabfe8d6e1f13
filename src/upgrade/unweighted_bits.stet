// Opens the receptions of layouts 1 to 4, whose bits had no weights. README.md here lists the
// layouts.
part of reception

// The store calls `upgrade` as it reads such a row. A field that has been renamed since it was
// first saved keeps its stored name.
pub Reception is store.Row {
  version = 2
  slices_in_turn as "slices"
  had_faded_packet as "has_faded"
  faded_slices_in_turn as "faded_slices"

  fn upgrade(take old: UnweightedReception) -> Reception {
    Reception {
      votes: weighted(old.votes),
      attempts: old.attempts,
      slices_in_turn: old.slices,
      arrived: old.arrived,
    }
  }
}

// Each vote was +1 or -1. To reach the bound on a tally would have taken 500 million packets for
// one block.
type UnweightedReception {
  votes: Votes,
  attempts: Size = 0,
  slices: Size = 0,
  arrived: Set<SliceNumber> = Set(),
}
  where votes.bits_per_slice() == block.size + 1,
    every tally in votes.tallies { -500_000_000 <= tally <= 500_000_000 }

pub UnweightedReception is store.Row

// Turns votes of +1 and -1 into those of plain bits.
fn weighted(votes: Votes) -> Votes {
  claim result.tallies.size == votes.tallies.size
  claim every position, tally in result.tallies { tally == 4 * votes.tallies[position] }

  Votes.of(votes.tallies.map(tally => i32(weights.plain_weight) * tally))
}
