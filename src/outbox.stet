// Finished files that are waiting to be delivered. Any number may wait, so only their labels are in
// memory, and they're read a piece at a time from their blocks on disk.
part of state

const piece_size = 16 << 10

pub data Label { name: survey.Name, size: Size }

fn Label.of_file(file: Survey) -> Label { Label { name: file.name, size: file.contents.size } }

// How many blocks the file fills. Go by this, and not by its key's `block_count`, which counts the
// blocks that were sent. In old data that may be more (see upgrade/README.md).
fn Label.filled_blocks(self) -> Size {
  (survey.contents_offset(@name) + @size).ceil_div(block.payload_size)
}

pub fn Label.piece_count(self) -> Size {
  claim result * piece_size >= @size

  @size.ceil_div(piece_size)
}

pub spec fn piece_of(file: Survey, number: Int) -> [u8] {
  size = file.contents.size
  file.contents[(number * piece_size).clamp(0, size)..].first_items(piece_size)
}

pub fn State.label(self, key: UploadKey) -> Label {
  claim @waiting.row(key) == result

  @waiting.get(key) else panic("only the courier empties the outbox")
}

pub fn State.piece(self, key: UploadKey, number: Size) -> List<u8> {
  require number < @label(key).piece_count()
  claim every file: Survey {
    if is_waiting(self, key, file) { result == piece_of(file, number) }
  }

  label = @label(key)
  start = survey.contents_offset(label.name) + number * piece_size
  size = min(piece_size, label.size - number * piece_size)
  first_block = u16(start / block.payload_size)
  end_block = u16((start + size).ceil_div(block.payload_size))

  // The blocks up to this piece's last are the beginning of the packed file. A Label's type allows
  // any size, so the `if` leaves out those that no file has, whose blocks a u16 couldn't count.
  prove if label.size <= survey.max_size {
    payloads(self, key, end_block)
      == payloads(self, key, u16(label.filled_blocks()))[..379 * Int(end_block)]
  } by {
    payloads_begin_alike(self, key, end_block, u16(label.filled_blocks()))
  }

  skipped = start % block.payload_size
  copy @read_blocks(key, first_block, end_block)[skipped..skipped + size]
}

pub fn State.mark_delivered(edit self, key: UploadKey) {
  require @waiting.has(key)

  // It takes that one file out of the outbox, with its blocks, and changes nothing else.
  claim @waiting.row(key) is none and @waiting.differs_only_at(old @waiting, key)
  claim leaves_others(self, old self, key)
  claim identical(self, State { ..old self, waiting: @waiting, blocks: @blocks })
  claim if is_valid(old self) { is_valid(self) }

  @remove_blocks(key, u16(@label(key).filled_blocks()))
  @waiting.remove(key)
}
