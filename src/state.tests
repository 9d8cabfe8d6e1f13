import random
import /share/forest { Noise }
import /share/transfer { Transfer }
import /share/wire { Parity }

// ## Helpers

const today = Moment.from_ms(1_800_000_000_000)

fn file_of(blocks: Size, name: Str = "plot.csv") -> Survey {
  Survey { name, contents: List.filled_by(blocks * block.payload_size - 200, i => u8.wrap(i / 3)) }
}

// How a packet is heard. A faint one has faded, but by so little that it may decode.
table Air | has_faded: Bool {
  clear   | false
  noisy   | false
  graded  | false
  faint   | true
  lost    | true
}

fn as_heard(sent: Transfer, number: u16, run: Run, air: Air, seed: Int) -> Parity {
  clean = sent.parity(number, run)?.slices.bits else panic("the file has that block")
  var rng = random.new(seed)
  bits = match air {
    :clear => clean
    :noisy => forest.garble(clean, 0.1, edit rng)
    :graded => weights.grade(forest.garble(clean, 0.05, edit rng), _ => u8(rng.between(1, 7)))
    :faint => weights.grade(clean, bit => if bit == 0 { 0 } else { 1 })
    :lost => weights.grade(rng.bytes(clean.size), _ => 0)
  }

  form: weights.Form = if air is :clear | :noisy { :plain } else { :graded }
  Parity { block: number, slices: Slices { run, form, bits } }
}

// The other helpers all go through this one.
fn State.request(
  edit self,
  key: UploadKey,
  parity: Parity?,
  now: Moment = today,
  least: StartCount = 9,
) -> Answer {
  @answer(Request { tag: 0, upload: key, parity }, now, least)
}

// Asks what to send.
fn State.ask(edit self, key: UploadKey, now: Moment = today, least: StartCount = 9) -> Answer {
  @request(key, none, now, least)
}

fn State.send(
  edit self,
  sent: Transfer,
  number: u16,
  run: Run,
  air: Air = :clear,
  seed: Int = 1,
  now: Moment = today,
  least: StartCount = 9,
) -> Answer {
  @request(sent.key, as_heard(sent, number, run, air, seed), now, least)
}

// Sends what's asked for, undamaged, and returns the last answer.
fn State.upload(edit self, sent: Transfer) -> Answer {
  var answer = @ask(sent.key)
  while answer is :send(number, run) { answer = @send(sent, number, run) }

  answer
}

fn State.has_no_uploads(self) -> Bool { @uploads.size() + @blocks.size() + @receptions.size() == 0 }

fn State.waiting_file(self, key: UploadKey) -> Survey {
  label = @label(key)
  pieces = List.filled_by(label.piece_count(), number => @piece(key, number))
  Survey { name: label.name, contents: pieces.flat_map(piece => piece) }
}

// ## Finished files

test "a finished file moves to the outbox, and isn't asked for again" {
  var state = State {}
  sent = Transfer(7, file_of(3))
  expect state.upload(sent) == :received
  expect state.waiting_file(sent.key) == file_of(3)

  expect state.ask(sent.key) == :received
  expect state.send(sent, 2, code.every_slice) == :received
  expect state.uploads.size() == 0 and state.receptions.size() == 0

  state.mark_delivered(sent.key)
  expect state.send(sent, 2, code.every_slice) == :received
  expect state.waiting.size() == 0 and state.has_no_uploads()
}

test "a waiting file reads back wherever its contents begin and end" {
  name = "a".repeat(each(1, 128))

  // With the longer name, 246 bytes fill the first block.
  size = each(0, 1, 246, 247, piece_size - 1, piece_size, piece_size + 1, 2 * piece_size)
  file = Survey { name, contents: random.new(size).bytes(size) }
  var state = State {}
  sent = Transfer(7, file)
  expect state.upload(sent) == :received and state.waiting_file(sent.key) == file
}

test "two crews that send the same file each have their own upload" {
  var state = State {}
  expect state.send(Transfer(7, file_of(2)), 0, code.every_slice) is :send(1, _)
  expect state.ask(Transfer(8, file_of(2)).key) is :send(0, _)
}

// ## Files that are refused

test "a wrong block that passes its checksum is caught by the digest, and the file is sent again" {
  var state = State {}
  sent = Transfer(7, file_of(2))
  wrong = Transfer(7, file_of(2, name: "plop.csv")).parity(0, code.every_slice)
  expect state.request(sent.key, wrong) is :send(1, _)
  expect state.upload(sent) == :refused(:damaged)
  expect state.waiting.size() == 0 and state.has_no_uploads()

  expect state.upload(sent) == :received
  expect state.waiting_file(sent.key) == file_of(2)
}

test "a file whose name leads out of its folder is refused" {
  var state = State {}, packed = file_of(1, name: "abcplot").pack()
  for i, byte in "../".bytes { packed[1 + i] = byte }

  expect state.upload(Transfer.of_packed(7, packed)) == :refused(:bad_file)
  expect state.waiting.size() == 0 and state.has_no_uploads()
}

test "a file whose size is understated is refused, and isn't delivered cut short" {
  var state = State {}, packed = file_of(2).pack()
  packed[1 + "plot.csv".size + each(2, 3)] -= 1

  expect state.upload(Transfer.of_packed(7, packed)) == :refused(:bad_file)
  expect state.waiting.size() == 0 and state.has_no_uploads()
}

test "a file with too many blocks is refused before any is sent" {
  var state = State {}
  largest = UploadKey { crew: 7, digest: 1, block_count: 11_068 }
  expect state.ask(UploadKey { ..largest, block_count: 11_069 }) == :refused(:too_large)
  expect state.has_no_uploads()
  expect state.ask(largest) is :send(0, _)
}

test "a late copy of a refused file's last block doesn't begin the file again" {
  var state = State {}, packed = file_of(2).pack()
  packed[1] = '.'
  sent = Transfer.of_packed(7, packed)
  expect state.upload(sent) == :refused(:bad_file)

  _ = state.send(sent, 1, code.every_slice)
  expect state.has_no_uploads()
}

// ## Places

fn some_key(crew: Int, number: Int) -> UploadKey {
  UploadKey { crew: u16(crew), digest: u64(number), block_count: 1 }
}

// Begins an upload with one slice, which is too little to decode.
fn State.begin(edit self, key: UploadKey, now: Moment = today) -> Answer {
  slices = Slices { run: Run { first: 0, count: 1 }, bits: List.filled(48, u8(0)) }
  @request(key, Parity { block: 0, slices }, now)
}

test "a crew with 100 unfinished uploads has to finish one, but other crews don't" {
  var state = State {}
  sent = Transfer(7, file_of(1))
  expect state.send(sent, 0, Run { first: 0, count: 6 }) is :send(_, _)
  for i in 1..100 { expect state.begin(some_key(7, i)) is :send(_, _) }

  expect state.ask(some_key(7, 100)) == :refused(:no_room)
  expect state.begin(some_key(7, 100)) == :refused(:no_room)
  expect state.begin(some_key(8, 100)) is :send(_, _)
  expect state.upload(sent) == :received
  expect state.begin(some_key(7, 100)) is :send(_, _)
}

test "an upload is forgotten only when its place is needed, and it has been silent for 30 days" {
  var state = State {}
  quiet = Transfer(0, file_of(3))
  _ = state.send(quiet, 0, code.every_slice)
  _ = state.send(quiet, 1, Run { first: 0, count: 6 }, now: today + 2h)
  for i in 1..2_000 { _ = state.begin(some_key(i % 50, i), now: today + 3h) }

  newcomer = some_key(99, 0)
  expect state.ask(newcomer, now: today - 24h * 365) == :refused(:no_room)
  expect state.ask(newcomer, now: today + 24h * 30 + 1h) == :refused(:no_room)
  expect state.ask(quiet.key, now: today + 24h * 365) == :send(1, Run { first: 6, count: 1 })

  expect state.ask(newcomer, now: today + 24h * 30 + 2h) is :send(0, _)
  expect state.uploads.has(quiet.key)
  expect state.begin(newcomer, now: today + 24h * 30 + 2h) is :send(0, _)
  expect state.uploads.size() == 2_000 and not state.uploads.has(quiet.key)
  expect state.receptions.size() == 2_000 and not state.receptions.has(quiet.key)
  expect state.blocks.size() == 0
}

test "a crew at its own limit gives up its own abandoned upload, and not another crew's" {
  var state = State {}
  _ = state.begin(some_key(8, 0), now: today - 24h * 90)
  for i in 0..100 { _ = state.begin(some_key(7, i)) }

  expect state.ask(some_key(7, 100), now: today + 24h) == :refused(:no_room)
  expect state.begin(some_key(7, 100), now: today + 24h * 30) is :send(0, _)
  expect state.uploads.has(some_key(8, 0)) and state.uploads.size() == 101
}

test "a crew isn't shut out by files that it only asked about" {
  var state = State {}

  // The radio can't hear the replies, and its file grows between one try and the next.
  for trees in 1..=100 {
    file = Survey { name: "plot.csv", contents: copy "oak,41\n".repeat(trees).bytes }
    _ = state.ask(Transfer(7, file).key)
  }

  expect state.upload(Transfer(7, file_of(2))) == :received
}

// ## Starts

// What a radio saw of one block.
data Sent { start: Int, total: Int = 0, packets: Int = 0 }

// Sends a file through the forest, where only the parity is damaged.
fn State.upload_in_noise(
  edit self,
  crew: CrewId,
  file: Survey,
  noise: Noise,
  seed: Int = 1,
) -> List<Sent> {
  sent = Transfer(crew, file)
  var rng = random.new(seed), blocks = List<Sent>(), answer = @ask(sent.key)
  while answer is :send(number, run) {
    if number == blocks.size { blocks.push(Sent { start: run.count }) }
    blocks[number].total += run.count
    blocks[number].packets += 1

    clean = sent.parity(number, run) else panic("the file has that block")
    slices = Slices { run, bits: forest.garble(clean.slices.bits, noise, edit rng) }
    answer = @request(sent.key, Parity { block: number, slices })
  }

  expect answer == :received and @waiting_file(sent.key) == file
  blocks
}

test "each crew's start settles where its own forest needs it" {
  var state = State {}
  deep = state.upload_in_noise(1, file_of(30), 0.05)[10..]
  clearing = state.upload_in_noise(2, file_of(30), 0.0005)[10..]
  expect deep.all(sent => 16 <= sent.start <= 21) and clearing.all(sent => 9 <= sent.start <= 10)
  expect deep.count(sent => sent.packets == 1) >= 12

  // What was learned carries over to the next file, and is unlearned in the open.
  next = state.upload_in_noise(1, file_of(20, name: "next.csv"), 0.0)
  expect next[0].start >= 16 and next[19].start == 9
}

test "as the forest changes, a block that decodes at once is never followed by a larger start" {
  var state = State {}, blocks = List<Sent>()
  for i, noise in [0.03, 0.0, 0.09, 0.002, 0.06, 0.01] {
    blocks.append(state.upload_in_noise(1, file_of(7, name: "plot-{i}"), noise, seed: i))
  }

  expect blocks.any(sent => sent.packets == 1) and blocks.any(sent => sent.packets > 1)
  for i in 1..blocks.size {
    if blocks[i - 1].packets == 1 { expect blocks[i].start <= blocks[i - 1].start }
  }
}

// Between a reply and the radio's next packet, the office may restart with another least start.
data Turn { least: StartCount, is_noisy: Bool }
type Turns = List<Turn> where it.size <= 12

test "however the least start changes, a first try isn't followed by a larger start" (
  turns: Turns,
) {
  sent = Transfer(7, file_of(13))
  var state = State {}, answer = state.ask(sent.key), is_first_try = true
  for seed, turn in turns {
    :send(number, run) = answer else panic("the file has more blocks than there are turns")
    air: Air = if turn.is_noisy { :noisy } else { :clear }
    answer = state.send(sent, number, run, air, seed, least: turn.least)

    :send(next, asked) = answer else panic("the file has more blocks than there are turns")
    if is_first_try and next > number { expect asked.count <= run.count }
    is_first_try = next > number
  }
}

test "after a fade, what's asked for follows the crew's start as it is now" {
  var state = State {}
  sent = Transfer(7, file_of(2))
  _ = state.send(sent, 0, Run { first: 0, count: 12 }, :lost)
  expect state.send(sent, 0, Run { first: 12, count: 7 }) == :send(0, Run { first: 19, count: 5 })

  other = Transfer(7, file_of(2, name: "other.csv"))
  expect state.send(other, 0, Run { first: 0, count: 9 }) == :send(1, Run { first: 0, count: 9 })
  expect state.ask(sent.key) == :send(0, Run { first: 19, count: 2 })
}

// ## Learning against a plain model

// The packets that a block has had, and which of them faded.
data Tries { runs: List<Run> = [], faded: List<Bool> = [] }

// How far the runs get through the slices, if only those that go on from there are counted.
fn Tries.slices_in_turn(self) -> Int {
  var total = 0
  for run in @runs {
    if run.first == total % 24 { total += run.count }
  }

  total
}

fn Tries.slices_taken(self) -> Int {
  var in_turn = 0, numbers = Set<Int>()
  for at, run in @runs {
    if @faded[at] { continue }
    earlier = Tries { runs: copy @runs[..at] }
    if run.first == earlier.slices_in_turn() % 24 { in_turn += run.count }
    numbers.extend(List.filled_by(run.count, i => (run.first + i) % 24))
  }

  max(in_turn, numbers.size)
}

// A crew's start as its latest accepted block left it, and whether each block decoded at once.
data Crew { saved: Int = 12, first_tries: List<Bool> = [] }

fn Crew.start(self, least: Int, has_failed: Bool) -> Int {
  is_doing_well = @first_tries.last() == true and not has_failed
  if @saved < least and not is_doing_well { least } else { @saved }
}

fn Crew.learn(edit self, tries: Int, taken: Int, least: Int) {
  var slices = @start(least, has_failed: tries > 1)
  @first_tries.push(tries == 1)
  if tries == 1 {
    if @first_tries.last_items(4) == [true, true, true, true] and slices > least { slices -= 1 }
    while slices > taken and slices > least { slices -= 1 }
    if slices > max(taken, 9) { slices = max(taken, 9) }
  } else if taken > slices {
    slices = min(slices + (taken - slices + 1) / 2, 24)
  }

  @saved = slices
}

// Before a packet, the office may restart the server with another least start.
data Packet { run: Run, is_in_turn: Bool, air: Air, new_least: StartCount? }
type Packets = List<Packet> where it.size <= 16

test "whatever slices arrive, a start is learned from what each block took" (packets: Packets) {
  has_option = each(false, true)
  sent = Transfer(7, file_of(17))
  var state = State {}, crew = Crew {}, least: StartCount = 9
  var number: u16 = 0, tries = Tries {}
  for seed, packet in packets {
    if has_option { least = packet.new_least else least }
    if tries.runs.is_empty() {
      expect state.ask(sent.key, least: least)
        == :send(number, Run { first: 0, count: crew.start(least, has_failed: false) })
    }

    first = if packet.is_in_turn { tries.slices_in_turn() % 24 } else { packet.run.first }

    run = Run { ..packet.run, first }
    tries.runs.push(run)
    tries.faded.push(packet.air.has_faded)

    answer = state.send(sent, number, run, packet.air, seed, least: least)
    if answer is :send(asked, _) and asked == number {
      reached = tries.slices_in_turn()
      var count = (reached / 8).clamp(1, 7)
      if tries.faded.has(true) {
        rest = crew.start(least, has_failed: true) - tries.slices_taken()
        count = min(max(count, rest), 7)
      }

      expect answer == :send(number, Run { first: reached % 24, count })
    } else {
      if tries.runs.size == 1 { tries.faded = [false] }
      crew.learn(tries.runs.size, tries.slices_taken(), least)
      number += 1
      tries = Tries {}
      expect answer == :send(number, Run { first: 0, count: crew.start(least, has_failed: false) })
    }
  }
}
