// The simulated forest and gateway between the radio and the server. A real radio has none of this.
import random
import /share/forest { Chance, Noise }
import /share/weights { Form }
import /share/wire { Request }

pub data Channel {
  noise: Noise,
  rng: random.Rng,
  form: Form = :plain,  // how the gateway passes requests on
  fades: Chance = 0.0,  // the chance that a packet's parity is lost

  // The block that the latest parity was for, if that parity was lost.
  lost_block: u16? = none,
}

// Returns the datagram that reaches the server.
pub fn Channel.carry_request(edit self, request: Request) -> List<u8> {
  parity = request.parity else return @garble(request.encode())

  // With no fades nothing is drawn, so a seed flips the bits that it always has.
  is_lost = @fades > 0.0 and @rng.chance(@fades)
  @lost_block = if is_lost { parity.block } else { none }
  var heard = @garble(request.encode())
  if is_lost {
    guesses = forest.fade(parity.slices.bits.size, @form, edit @rng)
    heard.truncate(heard.size - guesses.size)
    heard.append(guesses)
  }

  heard
}

// Returns what the radio hears of a reply, which is never graded.
pub fn Channel.carry_reply(edit self, datagram: [u8]) -> List<u8> {
  forest.garble(datagram, @noise, edit @rng)
}

fn Channel.garble(edit self, packet: [u8]) -> List<u8> {
  match @form {
    :plain => forest.garble(packet, @noise, edit @rng)
    :graded => forest.garble_and_grade(packet, @noise, edit @rng)
  }
}
