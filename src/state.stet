// What the server has saved, and how each request changes it.
part outbox, promises, terms, upgrade/whole_files

import server/rules
import server/saved_state
import server/store
import /share/block { Block, Slices }
import /share/checksum
import /share/code { Run }
import /share/survey { Survey }
import /share/viterbi
import /share/votes { Votes }
import /share/weights
import /share/wire { Answer, CrewId, Request, UploadKey }
import ./learning { Start, StartCount }
import ./reception { Reception }

const max_uploads = 2_000
const max_uploads_per_crew = 100

// After this long with no parity, an upload may lose its place to a new one.
const abandoned_after = 24h * 30

// A file that's on its way. It begins with its first parity, and its blocks are accepted in order.
data Upload { wanted_block: u16 = 0, last_heard: Moment }
Upload is store.Row { wanted_block as "next_block" }

// Where a new upload can go.
type Place = free | abandoned_by(UploadKey)

data Receipt { received_at: Moment }

// The limits allow gigabytes of blocks and parity and any number of receipts, so those are on disk.
pub type State {
  starts: store.Table<CrewId, Start> = store.Table(),
  pub readonly uploads: store.Table<UploadKey, Upload> = store.Table(),

  // An accepted block stays here until its file is delivered, or its upload comes to nothing.
  blocks: store.Table<(UploadKey, u16), Block, store.OnDisk> = store.Table(),

  // An upload's next block, once some of it has been heard.
  receptions: store.Table<UploadKey, Reception, store.OnDisk> = store.Table(),

  // The outbox, of finished files that have yet to be delivered. Their contents are in `blocks`.
  pub readonly waiting: store.Table<UploadKey, Label> = store.Table(),

  // Only old data has anything here, and it's emptied at startup. See upgrade/README.md.
  old_outbox: store.Table<UploadKey, Survey> = store.Table(),

  // These are kept for good, so that a radio that missed the last reply doesn't send its file
  // again.
  receipts: store.Table<UploadKey, Receipt, store.OnDisk> = store.Table(),
}

pub State is store.Tables { old_outbox as "outbox" }

pub const database = saved_state.Database<State>.new()

pub State is saved_state.Stored {
  // These are proved for every change, including any that's added later.
  fn rules(before: State, after: State, edit tx: saved_state.Tx) {
    proved require if is_valid(before) { is_valid(after) }
    proved require if is_valid(before) {
      every key: UploadKey { keeps_receipt(after, before, key) }
    }

    proved require if is_valid(before) {
      every key: UploadKey { keeps_progress(after, before, key, tx.now) }
    }

    proved require if is_valid(before) {
      every key: UploadKey { earns_place(after, before, key) }
    }
  }
}

// Takes in a request, and returns what the radio should do next. promises.stet spells out its
// claims.
pub fn State.answer(edit self, request: Request, now: Moment, least_start: StartCount) -> Answer {
  // It keeps the rules for every change.
  claim if is_valid(old self) { is_valid(self) }
  claim if is_valid(old self) {
    every key: UploadKey {
      keeps_receipt(self, old self, key)
        and keeps_progress(self, old self, key, now)
        and earns_place(self, old self, key)
    }
  }

  // Rule 1: checksums.
  claim if is_valid(old self) { accepts_by_checksum(self, old self, request, result) }
  claim goes_on_in_order(self, old self, request, result)

  // Rule 2: parity.
  claim keeps_parity(self, old self, request, result)
  claim if is_valid(old self) { needs_parity_to_change(self, old self, request, result) }
  claim spares_other_uploads(self, old self, request, now)
  claim if is_valid(old self) { notes_when_heard(self, old self, request, now) }

  // Rule 3: starts.
  claim asks_for_start(self, request, result, least_start)
  claim if is_valid(old self) { learns_from_own_blocks(self, old self, request, result) }
  claim rises_only_after_failure(self, old self, request, result, least_start)
  claim never_rises_on_streak(self, old self, least_start)
  claim if is_valid(old self) { stays_within_first_try(self, old self, request, result) }
  claim falls_only_to_first_try(self, old self, request, result, least_start)

  // Rule 4: a little more.
  claim asks_for_little_more(self, request, result, least_start)
  claim if is_valid(old self) { asks_for_next_slices(self, old self, request, result) }
  claim if is_valid(old self) { notes_fades(self, old self, request, result) }

  // Rule 5: the right file.
  claim if is_valid(old self) { ends_by_digest(self, old self, request, result) }
  claim turns_away_fairly(self, old self, request, result)

  // Rule 6: no lost file.
  claim answers_by_receipt(self, request, result)
  claim if is_valid(old self) { keeps_outbox(self, old self) }

  key = request.upload
  if @receipts.has(key) { return :received }
  if key.block_count > survey.max_blocks { return :refused(:too_large) }
  if not @uploads.has(key) {
    place = @find_place(key.crew, now) else return :refused(:no_room)
    if request.parity?.block != 0 { return :send(0, @wanted_slices(key, least_start)) }
    @vacate(place)
    @uploads.insert(key, Upload { last_heard: now })
  }

  // Parity for any other block is a late copy, or else it wasn't asked for.
  if request.parity is some(parity) and parity.block == @wanted_block(key) {
    _ = @uploads.update(key, upload => { upload.last_heard = now })
    if @attempt(key, parity.slices) is some(decoded) {
      // Neither beginning the upload nor the attempt has changed what the claims start from.
      prove decoded.bytes == decode_with(old self, key, parity.slices)
      @accept(key, decoded, least_start)
    }
  }

  // allow(slow-guard): its `require` looks up one row in memory.
  if @wanted_block(key) == key.block_count { return @finish(key, now) }
  :send(@wanted_block(key), @wanted_slices(key, least_start))
}

// Returns none if the crew can't begin another upload. A free place comes before an abandoned one,
// so while there's room, a crew can come back to its parity after any length of time.
fn State.find_place(self, crew: CrewId, now: Moment) -> Place? {
  claim (result is some(:free)) == not is_full(self, crew)
  claim if result is some(:abandoned_by(key)) { is_abandoned(self, key, now) }

  everyone = @uploads.all().to_list()
  own = everyone.filter(((key, _)) => key.crew == crew)
  if own.size < max_uploads_per_crew and everyone.size < max_uploads { return :free }

  rivals = if own.size >= max_uploads_per_crew { own } else { everyone }
  (key, quietest) = rivals.min_by(((_, upload)) => upload.last_heard) else panic("it's full")
  if now - quietest.last_heard < abandoned_after { none } else { :abandoned_by(key) }
}

fn State.vacate(edit self, place: Place) {
  claim if is_valid(old self) { is_valid(self) }
  claim identical(self, State {
    ..old self,
    uploads: @uploads,
    blocks: @blocks,
    receptions: @receptions,
  })

  claim match place {
    :free => identical(self, old self)
    :abandoned_by(key) => is_forgotten(self, old self, key) and leaves_others(self, old self, key)
  }

  if place is :abandoned_by(key) { @forget(key) }
}

fn State.wanted_block(self, key: UploadKey) -> u16 {
  @uploads.get(key)?.wanted_block else panic("the upload has begun")
}

fn State.wanted_slices(self, key: UploadKey, least_start: StartCount) -> Run {
  start = @start_of(key.crew)
  failed = @receptions.get(key)
    else return Run { first: 0, count: start.for_new_block(least_start) }
  failed.more(start.for_failed_block(least_start))
}

fn State.start_of(self, crew: CrewId) -> Start { @starts.get(crew) else Start.new() }

fn State.attempt(edit self, key: UploadKey, heard: Slices) -> Block? {
  claim identical(self, State { ..old self, receptions: @receptions })
  claim @receptions.differs_only_at(old @receptions, key)
  claim has_added(self, old self, key, heard)
  claim (result is not none) == checksum.passes(decode_with(old self, key, heard))
  claim if result is some(accepted) { accepted.bytes == decode_with(old self, key, heard) }
  claim attempt_count(self, key) == attempt_count(old self, key) + 1
  claim slices_in_turn(self, key) == slices_in_turn_with(old self, key, heard)
  claim if is_untried(old self, key) { slices_taken(self, key) <= heard.run.count }
  claim if weights.has_faded(heard.form, heard.bits)
      and (result is none or attempt_count(old self, key) > 0) {
    had_faded_packet(self, key) and slices_taken(self, key) == slices_taken(old self, key)
  } else {
    had_faded_packet(self, key) == had_faded_packet(old self, key)
      and slices_taken(self, key) >= heard.run.count
  }

  var reception = @receptions.get(key) else Reception.new()
  decoded = reception.attempt(heard)
  @receptions.put(key, reception)
  decoded
}

fn State.accept(edit self, key: UploadKey, take decoded: Block, least_start: StartCount) {
  claim accepted_bytes(self, key) == accepted_bytes(old self, key) + decoded.bytes[..379]
  claim identical(self, State {
    ..old self,
    starts: @starts,
    uploads: @uploads,
    blocks: @blocks,
    receptions: @receptions,
  })

  claim leaves_others(self, old self, key) and is_untried(self, key)
  claim @blocks.differs_only_at(old @blocks, (key, wanted_block(old self, key)))
  claim (old @uploads).row(key) is some(was)
    and @uploads.row(key) is some(upload)
    and upload.wanted_block == was.wanted_block + 1
    and upload.last_heard == was.last_heard
    and (old @blocks).row((key, was.wanted_block)) is none
    and @blocks.row((key, was.wanted_block))?.bytes == decoded.bytes

  claim @starts.differs_only_at(old @starts, key.crew)
  claim is_on_streak(self, key.crew) == (attempt_count(old self, key) == 1)
  spec before = start_slices(old self, key.crew, least_start)
  claim if attempt_count(old self, key) == 1 {
    after = start_slices(self, key.crew, least_start)
    min(before - 1, slices_taken(old self, key)) <= after <= before
      and min(min(before, least_start), slices_taken(old self, key)) <= after
      and after <= max(slices_taken(old self, key), 9)
  } else {
    start_slices(self, key.crew, least_start) >= before
  }

  reception = @receptions.get(key) else panic("a block is decoded from its reception")
  var start = @start_of(key.crew)
  start.learn(reception.attempts, reception.slices_taken(), least_start)
  @starts.put(key.crew, start)

  number = @wanted_block(key)
  @blocks.insert((key, number), decoded)
  _ = @uploads.update(key, upload => { upload.wanted_block += 1 })
  @receptions.remove(key)
}

// Ends an upload that has all of its blocks. They stay where they are if the file is received.
fn State.finish(edit self, key: UploadKey, now: Moment) -> Answer {
  require @wanted_block(key) == key.block_count
  claim result is :received | :refused(:damaged | :bad_file)
  claim leaves_others(self, old self, key) and @uploads.row(key) is none
  claim identical(@starts, old @starts) and identical(@old_outbox, old @old_outbox)
  claim @waiting.differs_only_at(old @waiting, key)
    and @receipts.differs_only_at(old @receipts, key)
  claim if result is :received {
    @receipts.row(key) is not none
      and identical(@blocks, old @blocks)
      and identical(@receptions, old @receptions)
  } else {
    is_forgotten(self, old self, key)
      and identical(@waiting, old @waiting)
      and identical(@receipts, old @receipts)
  }

  claim has_finished(self, key, result, accepted_bytes(old self, key))

  packed = @read_blocks(key, 0, key.block_count)
  if survey.digest(packed) != key.digest {
    @forget(key)
    return :refused(:damaged)
  }

  file = Survey.unpack(packed) else {
    @forget(key)
    return :refused(:bad_file)
  }

  @uploads.remove(key)
  @waiting.put(key, Label.of_file(file))
  @receipts.put(key, Receipt { received_at: now })
  :received
}

// Returns the part of a packed file that's in those blocks.
fn State.read_blocks(self, key: UploadKey, first: u16, end: u16) -> List<u8> {
  require first <= end
  claim result == payloads(self, key, end)[379 * Int(first)..]

  var bytes = List<u8>()
  bytes.reserve(block.payload_size * Int(end - first))
  for number in first..end {
    invariant bytes == payloads(self, key, number)[379 * Int(first)..]

    accepted = @blocks.get((key, number)) else panic("blocks are accepted in order")
    bytes.extend(accepted.payload())
  }

  bytes
}

fn State.forget(edit self, key: UploadKey) {
  claim identical(self, State {
    ..old self,
    uploads: @uploads,
    blocks: @blocks,
    receptions: @receptions,
  })

  claim is_forgotten(self, old self, key) and leaves_others(self, old self, key)

  @remove_blocks(key, @wanted_block(key))
  @receptions.remove(key)
  @uploads.remove(key)
}

fn State.remove_blocks(edit self, key: UploadKey, count: u16) {
  claim identical(self, State { ..old self, blocks: @blocks })
    and leaves_others(self, old self, key)
  claim every number: u16 {
    if number < count {
      @blocks.row((key, number)) is none
    } else {
      identical(@blocks.row((key, number)), (old @blocks).row((key, number)))
    }
  }

  for number in 0..count { @blocks.remove((key, number)) }
}

// How many files have ever been received. It never falls, since receipts are kept for good.
pub fn State.received_count(self) -> Size { @receipts.size() }
