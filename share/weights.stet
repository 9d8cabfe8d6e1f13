// How much each bit that was heard counts for. A gateway may grade a packet, by replacing each bit
// with four: the bit as it was heard, and then its weight.
import ./code

pub type Weight = u8 where it <= 7

pub const max_weight: Weight = 7
pub const plain_weight: Weight = 4

// The width is how many bits of a packet stand for each that the radio sent.
pub table Form | width: Size {
  plain        | 1
  graded       | 4
}

// The vote of a packet's bit, as README.md gives it.
pub spec fn vote_at(form: Form, packet: [u8], bit: Int) -> Int {
  if bit < 0 { return 0 }
  match form {
    :plain => {
      byte = packet.get(bit / 8) else return 0
      if (byte & (u8(0x80) >> (bit % 8))) != 0 { 4 } else { -4 }
    }
    :graded => {
      byte = packet.get(bit / 2) else return 0
      digit = Int(if bit % 2 == 0 { byte / 16 } else { byte % 16 })
      if digit >= 8 { digit - 8 } else { -digit }
    }
  }
}

// A bit of weight 0 casts the same vote whichever way it was heard, which is none.
pub proof fn guesses_cast_no_vote(packet: [u8], at: Size) {
  require at < packet.size
  claim if packet[at] / 16 % 8 == 0 { vote_at(:graded, packet, 2 * at) == 0 }
  claim if packet[at] % 8 == 0 { vote_at(:graded, packet, 2 * at + 1) == 0 }
}

// A bit votes with its weight, which is negative if it was heard as 0.
pub fn Form.vote(self, packet: [u8], bit: Size) -> i32 {
  claim result == vote_at(self, packet, bit)

  match self {
    :plain => if code.bit_at(packet, bit) { i32(plain_weight) } else { -i32(plain_weight) }
    :graded => {
      digit = if bit % 2 == 0 { packet[bit / 2] >> 4 } else { packet[bit / 2] & 0x0f }
      weight = i32(digit & max_weight)
      if digit > max_weight { weight } else { -weight }
    }
  }
}

// Whether the weights of a packet's bits average less than 1.
pub fn Form.has_faded(self, packet: [u8]) -> Bool {
  claim result == has_faded(self, packet)

  bits = 8 * packet.size / @width
  var total = 0
  for bit in 0..bits {
    invariant total == total_weight(self, packet, bit)

    total += @vote(packet, bit).abs()
  }

  total < bits
}

pub spec fn has_faded(form: Form, packet: [u8]) -> Bool {
  bits = 8 * packet.size / form.width
  total_weight(form, packet, bits) < bits
}

spec fn total_weight(form: Form, packet: [u8], count: Int) -> Int {
  if count <= 0 { return 0 }
  total_weight(form, packet, count - 1) + vote_at(form, packet, count - 1).abs()
}

// Returns the graded form of a plain packet.
pub fn grade(packet: [u8], weight_of: fn(Size) -> Weight) -> List<u8> {
  var graded = List.filled(Form.graded.width * packet.size, u8(0))
  for bit in 0..8 * packet.size {
    digit = (if code.bit_at(packet, bit) { u8(8) } else { 0 }) | weight_of(bit)
    graded[bit / 2] |= if bit % 2 == 0 { digit << 4 } else { digit }
  }

  graded
}

// The byte F2 is a 1 of weight 7, and then a 0 of weight 2.
expect Form.graded.vote([0xf2], 0) == 7 and Form.graded.vote([0xf2], 1) == -2
expect Form.plain.vote([0x80], 0) == 4 and Form.plain.vote([0x80], 1) == -4
expect grade([0b1001_1100], bit => u8(7 - bit)) == [0xf6, 0x5c, 0xba, 0x10]
expect not Form.graded.has_faded([0x19, 0x20]) and Form.graded.has_faded([0x19, 0x98])
expect not Form.plain.has_faded([0, 0])
