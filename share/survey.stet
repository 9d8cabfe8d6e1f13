// A survey file, and how it's packed into blocks: the size of its name, the name, the size of its
// contents, the contents, and then zeros to fill the last block.
import cursor
import sha256
import ./block

pub const max_name_size = 128
pub const max_size = 4 << 20
pub const max_blocks = (1 + max_name_size + 4 + max_size).ceil_div(block.payload_size)

// A name can't lead out of its folder, be hidden, or upset a terminal.
pub type Name = Text where is_name(it)

fn is_name(text: Str) -> Bool {
  1 <= text.size <= max_name_size
    and not text.starts_with(".")
    and not text.chars.any(c => c is '/' | '\\' or c < ' ' or c.is_unsafe_to_print())
}

pub data Survey { name: Name, contents: List<u8> } where contents.size <= max_size

// The layout that README.md gives.
pub spec fn packing(file: Survey) -> [u8] {
  fields =
    [u8(file.name.size)] + file.name.bytes + big_endian_bytes(file.contents.size, 4) + file.contents
  fields + repeated_byte(0, (379 - fields.size % 379) % 379)
}

// Where the contents begin in a packed file with that name.
pub fn contents_offset(name: Name) -> Size { 1 + name.size + 4 }

pub fn Survey.pack(self) -> List<u8> {
  claim result == packing(self)

  var packed: List<u8> = [u8(@name.size)]
  packed.extend(@name)
  packed.put_be32(u32(@contents.size))
  packed.extend(@contents)
  packed.grow_to(packed.size.round_up(block.payload_size), 0)
  packed
}

// Returns none if the name isn't allowed, or a size or the padding is wrong.
pub fn Survey.unpack(packed: [u8]) -> Survey? {
  // A file accounts for every byte that was sent.
  claim if result is some(file) { packing(file) == packed }

  // Every file reads back as it was packed.
  claim every file: Survey {
    if packed == packing(file) { result == file }
  }

  read_fields(packed) catch cursor.Error(_) { none }
}

fn read_fields(packed: [u8]) -> Survey? {
  claim if succeeds and result is some(file) { packing(file) == packed }

  var fields = cursor.new(packed)
  name_size = fields.u8()
  name = try Name.of(try fields.bytes(name_size).utf8())
  size = fields.be32()
  if size > max_size { return none }
  contents = fields.bytes(size)
  is_padding = fields.rest.size < block.payload_size and fields.rest.all(byte => byte == 0)
  if not is_padding or packed.size % block.payload_size != 0 { return none }

  spec written = [name_size] + name.bytes + big_endian_bytes(size, 4) + contents
  prove packed == written + fields.rest
  Survey { name, contents: copy contents }
}

// Names a packed file. It also catches the one wrong block in four billion that passes its
// checksum.
pub fn digest(packed: [u8]) -> u64 {
  sha256.sha256(packed).be64(0) else panic("a hash has 32 bytes")
}
