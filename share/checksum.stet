// The checksum that ends every block, request header and reply: a CRC-32, highest byte first.
import crc

pub const size = 4

pub fn append(bytes: [u8]) -> List<u8> {
  claim result.size == bytes.size + size and result[..bytes.size] == bytes
  claim passes(result)

  var sealed = copy bytes
  sealed.put_be32(crc.crc32(0, bytes))
  sealed
}

pub fn passes(sealed: [u8]) -> Bool {
  end = sealed.size - size
  end >= 0 and sealed.be32(end) == crc.crc32(0, sealed[..end])
}

expect append("123456789") == concat(["123456789", [0xcb, 0xf4, 0x39, 0x26]])
expect not passes("") and not passes([0, 0, 0])

test "one flipped bit fails the checksum" {
  var sealed = append("oak,41")
  sealed[each(0..10)] ^= u8(1) << each(0..8)
  expect not passes(sealed)
}
