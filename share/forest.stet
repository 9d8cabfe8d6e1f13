// A stand-in for the forest, to try the server without a radio.
import random
import ./code
import ./weights { Form, max_weight }

// The chance that each bit is flipped. At a half, nothing of a packet is left.
pub type Noise = F64 where 0.0 <= it <= 0.5

pub type Chance = F64 where 0.0 <= it <= 1.0

pub fn garble(packet: [u8], noise: Noise, edit rng: random.Rng) -> List<u8> {
  var heard = copy packet
  for edit byte in heard {
    for bit in 0..8 {
      if rng.chance(noise) { byte ^= u8(1) << bit }
    }
  }

  heard
}

// Returns what a gateway makes of a packet, in the graded form. Each bit is sent as a level above
// or below 0, and bell-curve noise with a standard deviation of 1 is added to it.
pub fn garble_and_grade(packet: [u8], noise: Noise, edit rng: random.Rng) -> List<u8> {
  strength = strength_for(noise)
  levels = List.filled_by(8 * packet.size, bit => {
    (if code.bit_at(packet, bit) { strength } else { -strength }) + rng.normal()
  })

  var heard = List.filled(packet.size, u8(0))
  for bit, level in levels {
    if level > 0.0 { code.set_bit(edit heard, bit) }
  }

  weights.grade(heard, bit => {
    log_odds = 2.0 * strength * levels[bit].abs()
    u8(log_odds.round().to_int_clamped(0, max_weight))
  })
}

// Returns what's heard of that many bytes in a fade, which is nothing but guesses.
pub fn fade(size: Size, form: Form, edit rng: random.Rng) -> List<u8> {
  guesses = rng.bytes(size)
  match form {
    :plain => guesses
    :graded => weights.grade(guesses, _ => 0)
  }
}

// Finds by bisection how far from 0 a level has to be, for that share of bits to cross it.
fn strength_for(noise: Noise) -> F64 {
  var weak = 0.0, strong = 40.0  // No F64 is as small as the chance of crossing from there.
  for _ in 0..50 {
    middle = (weak + strong) / 2.0
    flipped = (middle / 2.0.sqrt()).erfc() / 2.0
    if flipped > noise { weak = middle } else { strong = middle }
  }

  strong
}

test "the share of bits that are flipped is the noise" {
  var rng = random.new(1)
  flipped = garble(List.filled(1_250, u8(0)), 0.1, edit rng).sum(byte => byte.count_ones())
  expect 900 <= flipped <= 1_100
  expect garble("spruce", 0.0, edit rng) == "spruce"
}

// The votes for 80,000 bits that were sent as 1, so the wrong ones are negative.
fn graded_votes(noise: Noise) -> List<i32> {
  var rng = random.new(1)
  heard = garble_and_grade(List.filled(10_000, u8(0xff)), noise, edit rng)
  List.filled_by(80_000, bit => Form.graded.vote(heard, bit))
}

test "a gateway hears that share of bits flipped too" {
  var rng = random.new(1)
  noise = each(0.01, 0.1, 0.5)
  heard = garble_and_grade(List.filled(10_000, u8(0)), noise, edit rng)
  flipped = heard.sum(byte => (byte & 0x88).count_ones())
  expect 0.9 * noise < F64(flipped) / 80_000.0 < 1.1 * noise
}

test "a bit's weight is the logarithm of the odds that it's right" {
  votes = graded_votes(0.1)
  for weight in 1..=4 {
    odds = F64(votes.count(vote => vote == weight)) / F64(votes.count(vote => vote == -weight))
    expect (odds.ln() - F64(weight)).abs() < 0.25
  }

  expect graded_votes(0.0).all(vote => vote == 7) and graded_votes(0.5).all(vote => vote == 0)
}

test "bits that are lost in a fade are random, and weigh 0 if they're graded" {
  var rng = random.new(1)
  graded = fade(1_250, :graded, edit rng)
  expect graded.size == 5_000 and graded.all(byte => (byte & 0x77) == 0)
  for heard in [graded, fade(1_250, :plain, edit rng)] {
    expect 4_800 <= heard.sum(byte => byte.count_ones()) <= 5_200
  }
}
