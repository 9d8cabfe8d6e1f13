// The terms that the claims about the saved state are written in. None of this runs.
part of state

// ## The tables agree with each other

// State.rules proves that every change keeps this true, so other claims may start from it.
pub spec fn is_valid(state: State) -> Bool {
  every key: UploadKey { has_valid_rows(state, key) } and every key: UploadKey {
    every number: u16 {
      (state.blocks.row((key, number)) is not none) == (number < kept_blocks(state, key))
    }
  }
}

pub proof fn new_state_is_valid() { claim is_valid(State {}) }

spec fn has_valid_rows(state: State, key: UploadKey) -> Bool {
  if state.old_outbox.row(key) is not none { return false }
  if state.uploads.row(key) is some(upload) {
    upload.wanted_block < key.block_count <= survey.max_blocks
      and state.receptions.row(key)?.attempts != 0
      and state.receipts.row(key) is none
      and state.waiting.row(key) is none
  } else {
    state.receptions.row(key) is none
      and (state.waiting.row(key) is none or state.receipts.row(key) is not none)
  }
}

// The block that the server wants next, which is also how many it has accepted.
spec fn wanted_block(state: State, key: UploadKey) -> u16 {
  state.uploads.row(key)?.wanted_block else 0
}

spec fn kept_blocks(state: State, key: UploadKey) -> Int {
  state.waiting.row(key)?.filled_blocks() else wanted_block(state, key)
}

// ## What a request finds

spec fn has_begun(state: State, key: UploadKey) -> Bool { state.uploads.row(key) is not none }

spec fn is_full(state: State, crew: CrewId) -> Bool {
  uploads = state.uploads.entries()
  uploads.size >= 2_000 or uploads.count(((key, _)) => key.crew == crew) >= 100
}

spec fn needs_place(state: State, key: UploadKey) -> Bool {
  not has_begun(state, key) and is_full(state, key.crew)
}

// The file hadn't been received already, and wasn't turned away.
spec fn is_admitted(before: State, key: UploadKey, answer: Answer) -> Bool {
  has_begun(before, key)
    or (before.receipts.row(key) is none and answer is not :refused(:too_large | :no_room))
}

// The request's slices, if they're for the wanted block.
spec fn wanted_parity(state: State, request: Request) -> Slices? {
  parity = try request.parity
  if parity.block == wanted_block(state, request.upload) { parity.slices } else { none }
}

// The request is that crew's, its slices are for the wanted block, and with them it passes its
// checksum.
spec fn accepts_block_of(crew: CrewId, before: State, request: Request, answer: Answer) -> Bool {
  heard = wanted_parity(before, request) else return false
  crew == request.upload.crew
    and is_admitted(before, request.upload, answer)
    and checksum.passes(decode_with(before, request.upload, heard))
}

// The answer asks for the block that was already wanted.
spec fn asks_again(before: State, key: UploadKey, answer: Answer) -> Bool {
  answer is :send(number, _) and number == wanted_block(before, key)
}

// ## What a change does to an upload

spec fn is_untouched(after: State, before: State, key: UploadKey) -> Bool {
  identical(after.uploads.row(key), before.uploads.row(key))
    and identical(after.receptions.row(key), before.receptions.row(key))
    and has_same_blocks(after, before, key)
}

spec fn has_same_blocks(after: State, before: State, key: UploadKey) -> Bool {
  every number: u16 {
    identical(after.blocks.row((key, number)), before.blocks.row((key, number)))
  }
}

spec fn leaves_others(after: State, before: State, key: UploadKey) -> Bool {
  every other: UploadKey { other == key or is_untouched(after, before, other) }
}

spec fn keeps_blocks(after: State, before: State, key: UploadKey) -> Bool {
  every number: u16 {
    before.blocks.row((key, number)) is none
      or identical(after.blocks.row((key, number)), before.blocks.row((key, number)))
  }
}

// An upload goes only forward. Its parity is kept until its block is accepted, and its blocks until
// it ends, which is at its last block unless it was abandoned.
spec fn keeps_progress(after: State, before: State, key: UploadKey, now: Moment) -> Bool {
  if not has_begun(before, key) or is_untouched(after, before, key) { return true }
  number = wanted_block(before, key)
  if not has_begun(after, key) {
    return number + 1 == key.block_count or is_abandoned(before, key, now)
  }

  if not keeps_blocks(after, before, key) { return false }
  wanted_block(after, key) == number + 1
    or (wanted_block(after, key) == number
      and any heard: Slices { has_added(after, before, key, heard) })
}

// An upload takes a place only if it has something to keep there.
spec fn earns_place(after: State, before: State, key: UploadKey) -> Bool {
  if has_begun(before, key) or not has_begun(after, key) { return true }
  wanted_block(after, key) > 0 or after.receptions.row(key) is not none
}

spec fn is_forgotten(after: State, before: State, key: UploadKey) -> Bool {
  after.uploads.row(key) is none and after.receptions.row(key) is none and every number: u16 {
    after.blocks.row((key, number)) is none
      or (number >= wanted_block(before, key) and before.blocks.row((key, number)) is not none)
  }
}

// The state holds what `answer` tells the radio that the server has.
pub spec fn bears_out(after: State, before: State, request: Request, answer: Answer) -> Bool {
  key = request.upload
  if answer is :received { return after.receipts.row(key) is not none }
  :send(number, _) = answer else return true
  if number != wanted_block(after, key) { return false }
  heard = wanted_parity(before, request) else return true
  number > wanted_block(before, key) or has_added(after, before, key, heard)
}

// ## Parity and starts

// Nothing has been heard of the wanted block.
spec fn is_untried(state: State, key: UploadKey) -> Bool { state.receptions.row(key) is none }

spec fn attempt_count(state: State, key: UploadKey) -> Int {
  state.receptions.row(key)?.attempts else 0
}

// How many slices of the wanted block have come in turn.
spec fn slices_in_turn(state: State, key: UploadKey) -> Int {
  state.receptions.row(key)?.slices_in_turn else 0
}

// The same once these slices have come too. They're in turn if they begin where the others ended.
spec fn slices_in_turn_with(state: State, key: UploadKey, heard: Slices) -> Int {
  earlier = slices_in_turn(state, key)
  if heard.run.first == earlier % 24 { earlier + heard.run.count } else { earlier }
}

spec fn slices_taken(state: State, key: UploadKey) -> Int {
  state.receptions.row(key)?.slices_taken() else 0
}

spec fn had_faded_packet(state: State, key: UploadKey) -> Bool {
  state.receptions.row(key)?.had_faded_packet else false
}

// The crew's latest accepted block decoded on the first try.
spec fn is_on_streak(state: State, crew: CrewId) -> Bool {
  state.starts.row(crew) is some(start) and start.streak > 0
}

// The crew's start, as that least start leaves it.
spec fn start_slices(state: State, crew: CrewId, least: StartCount) -> Int {
  saved = state.starts.row(crew)?.slices else 12
  if is_on_streak(state, crew) { saved } else { max(saved, least) }
}

spec fn is_abandoned(state: State, key: UploadKey, now: Moment) -> Bool {
  state.uploads.row(key) is some(upload) and now - upload.last_heard >= 24h * 30
}

spec fn has_added(after: State, before: State, key: UploadKey, heard: Slices) -> Bool {
  tallies = after.receptions.row(key)?.votes.tallies else return false
  earlier = before.receptions.row(key)?.votes.tallies else List.filled(tallies.size, i32(0))
  votes.combines(tallies, earlier, heard.run, heard.form, heard.bits)
}

// What the decoder makes of the saved votes for an upload's next block, and these slices too.
spec fn decode_with(state: State, key: UploadKey, heard: Slices) -> List<u8> {
  decode_together(state.receptions.row(key), heard)
}

// Only claims call this, so it never runs either. It's an ordinary function so that the prover can
// take it as one call. As a `spec fn` it says the same, but State.answer takes far longer to prove.
fn decode_together(earlier: Reception?, heard: Slices) -> List<u8> {
  var all = earlier?.votes else Votes.new(block.size)
  all.add(heard.run, heard.form, heard.bits)
  viterbi.decode(all)
}

// ## Finished files

// As much of a packed file as has been accepted.
spec fn accepted_bytes(state: State, key: UploadKey) -> [u8] {
  payloads(state, key, wanted_block(state, key))
}

spec fn payloads(state: State, key: UploadKey, count: u16) -> [u8] {
  claim result.size == 379 * count

  if count == 0 { return [] }
  payloads(state, key, count - 1) + payload(state, key, count - 1)
}

spec fn payload(state: State, key: UploadKey, number: u16) -> [u8] {
  claim result.size == 379

  accepted = state.blocks.row((key, number)) else return repeated_byte(0, 379)
  accepted.bytes[..379]
}

proof fn payloads_begin_alike(state: State, key: UploadKey, fewer: u16, count: u16) {
  claim if fewer <= count {
    payloads(state, key, fewer) == payloads(state, key, count)[..379 * Int(fewer)]
  }

  if fewer < count { payloads_begin_alike(state, key, fewer, count - 1) }
}

spec fn has_digest(file: Survey, key: UploadKey) -> Bool {
  survey.digest(survey.packing(file)) == key.digest
}

// The file is in the outbox under that key. Its blocks are its packing, and its label is true.
pub spec fn is_waiting(state: State, key: UploadKey, file: Survey) -> Bool {
  state.waiting.row(key) is some(label)
    and label.name == file.name
    and label.size == file.contents.size
    and payloads(state, key, u16(label.filled_blocks())) == survey.packing(file)
}

// `answer` is the right end for an upload whose blocks held the bytes `sent`.
spec fn has_finished(after: State, key: UploadKey, answer: Answer, sent: [u8]) -> Bool {
  if answer is :received {
    any file: Survey {
      is_waiting(after, key, file) and survey.packing(file) == sent and has_digest(file, key)
    }
  } else {
    every file: Survey { not (survey.packing(file) == sent and has_digest(file, key)) }
  }
}

// Whatever was in the outbox under that key is still there, with all of its blocks.
pub spec fn keeps_waiting(after: State, before: State, key: UploadKey) -> Bool {
  before.waiting.row(key) is none
    or (identical(after.waiting.row(key), before.waiting.row(key))
      and has_same_blocks(after, before, key))
}

// A receipt is written only as a file with its digest enters the outbox. From then on the receipt
// never changes, and nor does the file while it's there.
spec fn keeps_receipt(after: State, before: State, key: UploadKey) -> Bool {
  if before.receipts.row(key) is none {
    after.receipts.row(key) is none
      or any file: Survey { is_waiting(after, key, file) and has_digest(file, key) }
  } else {
    identical(after.receipts.row(key), before.receipts.row(key))
      and (after.waiting.row(key) is none
        or (before.waiting.row(key) is not none and keeps_waiting(after, before, key)))
  }
}
