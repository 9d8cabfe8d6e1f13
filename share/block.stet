// Files travel in blocks of one size, each with a checksum of its own.
import server/store
import ./checksum
import ./code { Run, SliceCount }
import ./weights { Form }

// With its checksum and the code's zero byte, a block is 384 bytes. So a slice is 48, and a plain
// request with all of them is still small enough for any network to carry whole.
pub const payload_size = 379
pub const size = payload_size + checksum.size

// No Block has a bad checksum, whether it was sealed, decoded or read from the disk.
pub type Block { pub readonly bytes: List<u8> } where bytes.size == size
  claim checksum.passes(@bytes)

pub Block is store.Row

pub fn Block.seal(payload: [u8]) -> Block {
  require payload.size == payload_size
  claim result.payload() == payload

  Block { bytes: checksum.append(payload) }
}

pub fn Block.check(take decoded: List<u8>) -> Block? {
  claim (result is not none) == (decoded.size == size and checksum.passes(decoded))
  claim if result is some(block) { block.bytes == decoded }

  if decoded.size == size and checksum.passes(decoded) { Block { bytes: decoded } } else { none }
}

pub fn Block.payload(self) -> [u8] { @bytes[..payload_size] }

pub fn encoded_size(count: SliceCount) -> Size { code.encoded_size(size, count) }

// Some of a block's slices, as they were sent or as they were heard.
pub data Slices { run: Run, form: Form = :plain, bits: List<u8> }
  where bits.size == form.width * encoded_size(run.count)

pub fn Block.slices(self, run: Run) -> Slices { Slices { run, bits: code.encode(@bytes, run) } }

test "a block with a flipped bit is refused" (payload: [u8; payload_size], at: u8) {
  block = Block.seal(payload)
  expect Block.check(block.bytes) == block

  var damaged = block.bytes
  damaged[each(Int(at), size - 1)] ^= 1
  expect Block.check(damaged) is none
}

test "a block that nothing was heard of decodes as zeros, which are refused" {
  expect Block.check(List.filled(size, u8(0))) is none
}
