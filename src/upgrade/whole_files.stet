// Layouts 1 to 3 kept each waiting file whole, in memory. This turns those back into blocks.
// README.md here lists the layouts.
//
// Memory may be nearly full of them, so the smallest go first, a few blocks in each change. If it's
// interrupted, the file that it had reached is still whole, and is begun again.
part of state

const batch_size = 64 * block.payload_size

pub fn move_old_files() {
  keys = database.state().old_outbox.all().keys()
  for key in keys.sorted_by(key => key.block_count) { move_old_file(key) }
}

fn move_old_file(key: UploadKey) {
  packed = database.state().old_outbox.read(key, file => file.pack()) else panic("it was listed")
  for at in 0..packed.size by batch_size {
    payloads = packed[at..].first_items(batch_size).chunks(block.payload_size)
    blocks = payloads.map(payload => Block.seal(payload))
    database.change(rules.no_caller(), (state, tx) => {
      tx.allow_when_full()
      state.move_old_blocks(key, u16(at / block.payload_size), blocks)
    })
  }
}

// Saves the next blocks of a file in the old outbox. With its last, the file moves to the new one.
fn State.move_old_blocks(edit self, key: UploadKey, first: u16, blocks: [Block]) {
  // The other claims start from a valid state, which has nothing to move.
  claim not is_valid(old self)

  label = @old_outbox.read(key, Label.of_file) else panic("the file is in the old outbox")
  for i, each_block in blocks { @blocks.put((key, first + u16(i)), each_block) }

  if first + blocks.size == label.filled_blocks() {
    @waiting.put(key, label)
    @old_outbox.remove(key)
  }
}
