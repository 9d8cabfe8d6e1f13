// A stand-in for the forest, to try the server without a radio.
import random

// The chance that each bit is flipped. At a half, nothing of a packet is left.
pub type Noise = F64 where 0.0 <= it <= 0.5

pub fn garble(packet: [u8], noise: Noise, edit rng: random.Rng) -> List<u8> {
  var heard = copy packet
  for edit byte in heard {
    for bit in 0..8 {
      if rng.chance(noise) { byte ^= u8(1) << bit }
    }
  }

  heard
}

test "the share of bits that are flipped is the noise" {
  var rng = random.new(1)
  flipped = garble(List.filled(1_250, u8(0)), 0.1, edit rng).sum(byte => byte.count_ones())
  expect 900 <= flipped <= 1_100
  expect garble("spruce", 0.0, edit rng) == "spruce"
}
