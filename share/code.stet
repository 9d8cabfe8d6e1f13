// The radios' convolutional code. Each bit of a message is mixed with the six before it, in three
// ways, so there are three coded bits for each.
//
// The coded bits are dealt into 24 slices, and a slice has one bit for each byte. Nine slices are
// the fewest that can correct an error. Every further one makes the code stronger, and after the
// last they begin again.

pub const slice_count = 24
pub const state_count = 64

pub type SliceNumber = Int where 0 <= it < slice_count
pub type SliceCount = Int where 1 <= it <= slice_count

// Slices that are sent together. Slice 0 follows the last one.
pub data Run { first: SliceNumber, count: SliceCount }

pub spec fn Run.has(self, number: SliceNumber) -> Bool {
  @first <= number < @first + @count or number + slice_count < @first + @count
}

pub fn Run.numbers(self) -> Set<SliceNumber> {
  claim result.size == @count
  claim every number: SliceNumber { result.has(number) == @has(number) }

  var numbers = Set<SliceNumber>()
  for done in 0..@count {
    invariant every number: SliceNumber {
      numbers.has(number) == ((number - @first).floor_mod(slice_count) < done)
    }

    numbers.add((@first + done) % slice_count)
  }

  numbers
}

pub const every_slice = Run { first: 0, count: slice_count }

// Each has a 1 for the bits that it mixes, with the newest bit highest.
const generators: [u8; 3] = [0b1011011, 0b1111001, 0b1110101]

// Says which slice carries each coded bit, with a row for each generator and a column for each bit
// of a byte. The first nine came from a search for the lowest bound on decoding errors, and each
// later one is the best to add to those before it.
pub const slice_of: [[SliceNumber; 8]; 3] = [
  [0, 18, 11, 19, 1, 12, 9, 16],
  [23, 2, 20, 15, 22, 17, 21, 13],
  [3, 14, 4, 5, 10, 6, 7, 8],
]

// The three coded bits for each window of seven bits. The first generator's is the lowest.
pub const outputs: List<u8> = List.filled_by(2 * state_count, window => mix(u8(window)))

fn mix(window: u8) -> u8 {
  var coded: u8 = 0
  for i, generator in generators { coded |= u8((window & generator).count_ones() % 2) << i }

  coded
}

// A zero byte follows each message, so that its last bits are mixed as often as the others.
pub fn bits_per_slice(message_size: Size) -> Size { message_size + 1 }

// The number of bytes that `count` slices of such a message fill.
pub fn encoded_size(message_size: Size, count: SliceCount) -> Size {
  (count * bits_per_slice(message_size)).ceil_div(8)
}

// Bits are numbered from the highest of the first byte.
pub fn bit_at(bytes: [u8], position: Size) -> Bool {
  (bytes[position / 8] & (u8(0x80) >> (position % 8))) != 0
}

pub fn set_bit(edit bytes: [u8], position: Size) {
  bytes[position / 8] |= u8(0x80) >> (position % 8)
}

// Returns the run's slices, one after another. A burst of noise on the air then damages bits that
// are far apart in the message, which are easier to correct.
pub fn encode(message: [u8], run: Run) -> List<u8> {
  slice_bits = bits_per_slice(message.size)
  var packet = List.filled(encoded_size(message.size, run.count), u8(0)), window = 0
  for step in 0..8 * slice_bits {
    is_one = step < 8 * message.size and bit_at(message, step)
    window = window / 2 + (if is_one { state_count } else { 0 })
    for generator, slices in slice_of {
      place_in_run = (slices[step % 8] - run.first).floor_mod(slice_count)
      if place_in_run < run.count and ((outputs[window] >> generator) & 1) == 1 {
        set_bit(edit packet, place_in_run * slice_bits + step / 8)
      }
    }
  }

  packet
}
