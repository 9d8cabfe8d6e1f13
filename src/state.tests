import /share/transfer { Transfer }

const today = Moment.from_ms(1_800_000_000_000)

fn file_of(blocks: Size, name: Str = "plot.csv") -> Survey {
  Survey { name, contents: List.filled_by(blocks * block.payload_size - 200, i => u8.wrap(i / 3)) }
}

fn State.offer(edit self, key: UploadKey, now: Moment = today) -> Answer {
  @answer(Request { tag: 0, upload: key }, now)
}

fn State.hear(edit self, sent: Transfer, number: u16, run: Run, now: Moment = today) -> Answer {
  @answer(Request { tag: 0, upload: sent.key, parity: sent.parity(number, run) }, now)
}

// Sends what's asked for, undamaged, and returns the last answer.
fn State.upload(edit self, sent: Transfer) -> Answer {
  var answer = @offer(sent.key)
  while answer is :send(number, run) { answer = @hear(sent, number, run) }

  answer
}

fn State.has_no_uploads(self) -> Bool { @uploads.size() + @blocks.size() + @receptions.size() == 0 }

test "a finished file moves to the outbox, and isn't asked for again" {
  var state = State {}
  sent = Transfer(7, file_of(3))
  expect state.upload(sent) == :received
  expect state.outbox.get(sent.key) == file_of(3)

  expect state.offer(sent.key) == :received
  expect state.hear(sent, 2, code.every_slice) == :received
  expect state.has_no_uploads()
}

test "two crews that send the same file each have their own upload" {
  var state = State {}
  expect state.hear(Transfer(7, file_of(2)), 0, code.every_slice) is :send(1, _)
  expect state.offer(Transfer(8, file_of(2)).key) is :send(0, _)
}

test "a wrong block that passes its checksum is caught by the digest, and the file is sent again" {
  var state = State {}
  sent = Transfer(7, file_of(2))
  wrong = Transfer(7, file_of(2, name: "plop.csv")).parity(0, code.every_slice)
  expect state.answer(Request { tag: 0, upload: sent.key, parity: wrong }, today) is :send(1, _)
  expect state.upload(sent) == :refused(:damaged)
  expect state.outbox.size() == 0 and state.has_no_uploads()

  expect state.upload(sent) == :received
  expect state.outbox.get(sent.key) == file_of(2)
}

test "a file whose name leads out of its folder is refused" {
  var state = State {}, packed = file_of(1, name: "abcplot").pack()
  for i, byte in "../".bytes { packed[1 + i] = byte }

  expect state.upload(Transfer.of_packed(7, packed)) == :refused(:bad_file)
  expect state.outbox.size() == 0 and state.has_no_uploads()
}

test "a file with too many blocks is refused before any is sent" {
  var state = State {}
  largest = UploadKey { crew: 7, digest: 1, block_count: 11_068 }
  expect state.offer(UploadKey { ..largest, block_count: 11_069 }) == :refused(:too_large)
  expect state.has_no_uploads()
  expect state.offer(largest) is :send(0, _)
}
