// A survey file, and how it's packed into blocks: the size of its name, the name, the size of its
// contents, the contents, and then zeros to fill the last block.
import cursor
import sha256
import ./block

pub const max_name_size = 128
pub const max_size = 4 << 20
pub const max_blocks = (1 + max_name_size + 4 + max_size).ceil_div(block.payload_size)

// A name can't lead out of its folder, be hidden, or upset a terminal.
pub type Name = Text where is_name(it)

fn is_name(text: Str) -> Bool {
  1 <= text.size <= max_name_size
    and not text.starts_with(".")
    and not text.chars.any(c => c is '/' | '\\' or c < ' ' or c.is_unsafe_to_print())
}

pub data Survey { name: Name, contents: List<u8> } where contents.size <= max_size

pub fn Survey.pack(self) -> List<u8> {
  var packed: List<u8> = [u8(@name.size)]
  packed.extend(@name)
  packed.put_be32(u32(@contents.size))
  packed.extend(@contents)
  packed.grow_to(packed.size.round_up(block.payload_size), 0)
  packed
}

// Returns none if the name isn't allowed, or a size is wrong.
pub fn Survey.unpack(packed: [u8]) -> Survey? {
  read_fields(packed) catch cursor.Error(_) { none }
}

fn read_fields(packed: [u8]) -> Survey? {
  var fields = cursor.new(packed)
  name_size = fields.u8()
  name = try Name.of(try fields.bytes(name_size).utf8())
  size = fields.be32()
  if size > max_size { return none }
  Survey { name, contents: copy fields.bytes(size) }
}

// Names a packed file. It also catches the one wrong block in four billion that passes its
// checksum.
pub fn digest(packed: [u8]) -> u64 {
  sha256.sha256(packed).be64(0) else panic("a hash has 32 bytes")
}
