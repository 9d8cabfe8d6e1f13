import random
import /share/forest { Noise }

fn some_block(edit rng: random.Rng) -> Block { Block.seal(rng.bytes(block.payload_size)) }

fn through_forest(sent: Block, run: Run, noise: Noise, edit rng: random.Rng) -> Slices {
  Slices { run, bits: forest.garble(sent.slices(run).bits, noise, edit rng) }
}

test "a block is accepted once it has enough parity, and worse noise takes more" {
  (noise, fewest, most) = each((0.0, 9, 9), (0.01, 10, 15), (0.05, 16, 24), (0.15, 33, 96))
  var rng = random.new(each(1..=3)), reception = Reception.new()
  sent = some_block(edit rng)
  var decoded = reception.attempt(through_forest(sent, Run { first: 0, count: 9 }, noise, edit rng))
  while decoded is none and reception.slices_in_turn <= most {
    decoded = reception.attempt(through_forest(sent, reception.more(12), noise, edit rng))
  }

  expect decoded == sent
  expect fewest <= reception.slices_in_turn <= most
}

test "packets that each fail alone decode together, in any order" {
  var rng = random.new(1), together = Reception.new(), decoded: Block? = none
  sent = some_block(edit rng)
  for first in each([0, 8, 16], [16, 8, 0], [8, 0, 16]) {
    heard = through_forest(sent, Run { first, count: 8 }, 0.04, edit rng)
    var alone = Reception.new()
    expect alone.attempt(heard) is none
    decoded = together.attempt(heard)
  }

  expect decoded == sent
}

test "copies of the same slices outvote each other's errors" {
  var rng = random.new(1), reception = Reception.new()
  sent = some_block(edit rng)
  results = List.filled_by(7, _ => {
    reception.attempt(through_forest(sent, Run { first: 0, count: 12 }, 0.1, edit rng))
  })

  expect results[0] is none and results[6] == sent
  expect reception.more(12) == Run { first: 12, count: 1 }
}

test "pure noise is never accepted, and the block still decodes after it" {
  var rng = random.new(1), reception = Reception.new()
  sent = some_block(edit rng)
  for _ in 0..30 {
    expect reception.attempt(through_forest(sent, reception.more(12), 0.5, edit rng)) is none
  }

  _ = reception.attempt(sent.slices(code.every_slice))
  expect reception.attempt(sent.slices(code.every_slice)) == sent
}

test "a block that keeps failing is asked for more each time, but never for its own size" {
  var rng = random.new(1), reception = Reception.new()
  sent = some_block(edit rng)
  for count in [3, 6, 7, 7, 7, 7, 7, 7, 7] {
    expect reception.attempt(through_forest(sent, code.every_slice, 0.5, edit rng)) is none
    expect reception.more(12) == Run { first: 0, count }
  }
}
