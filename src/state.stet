// What the server has saved, and how each request changes it.
part outbox, terms, upgrade/whole_files

import server/rules
import server/saved_state
import server/store
import /share/block { Block, Slices }
import /share/checksum
import /share/code { Run }
import /share/survey { Survey }
import /share/viterbi
import /share/votes { Votes }
import /share/weights
import /share/wire { Answer, CrewId, Request, UploadKey }
import ./learning { Start, StartCount }
import ./reception { Reception }

const max_uploads = 2_000
const max_uploads_per_crew = 100

// After this long with no parity, an upload may lose its place to a new one.
const abandoned_after = 24h * 30

// A file that's on its way. It begins with its first parity, and its blocks are accepted in order.
data Upload { wanted_block: u16 = 0, last_heard: Moment }
Upload is store.Row { wanted_block as "next_block" }

// Where a new upload can go.
type Place = free | abandoned_by(UploadKey)

data Receipt { received_at: Moment }

// The limits allow gigabytes of blocks and parity and any number of receipts, so those are on disk.
pub type State {
  starts: store.Table<CrewId, Start> = store.Table(),
  pub readonly uploads: store.Table<UploadKey, Upload> = store.Table(),

  // An accepted block stays here until its file is delivered, or its upload comes to nothing.
  blocks: store.Table<(UploadKey, u16), Block, store.OnDisk> = store.Table(),

  // An upload's next block, once some of it has been heard.
  receptions: store.Table<UploadKey, Reception, store.OnDisk> = store.Table(),

  // The outbox, of finished files that have yet to be delivered. Their contents are in `blocks`.
  pub readonly waiting: store.Table<UploadKey, Label> = store.Table(),

  // Only old data has anything here, and it's emptied at startup. See upgrade/README.md.
  old_outbox: store.Table<UploadKey, Survey> = store.Table(),

  // These are kept for good, so that a radio that missed the last reply doesn't send its file
  // again.
  receipts: store.Table<UploadKey, Receipt, store.OnDisk> = store.Table(),
}

pub State is store.Tables { old_outbox as "outbox" }

pub const database = saved_state.Database<State>.new()

pub State is saved_state.Stored {
  // These are proved for every change, including any that's added later.
  fn rules(before: State, after: State, edit tx: saved_state.Tx) {
    proved require if is_valid(before) { is_valid(after) }
    proved require if is_valid(before) {
      every key: UploadKey { keeps_receipt(after, before, key) }
    }

    proved require if is_valid(before) {
      every key: UploadKey { keeps_progress(after, before, key, tx.now) }
    }

    proved require if is_valid(before) {
      every key: UploadKey { earns_place(after, before, key) }
    }
  }
}

// Takes in a request, and returns what the radio should do next.
pub fn State.answer(edit self, request: Request, now: Moment, least_start: StartCount) -> Answer {
  // It keeps the rules for every change.
  claim if is_valid(old self) { is_valid(self) }
  claim if is_valid(old self) {
    every key: UploadKey {
      keeps_receipt(self, old self, key)
        and keeps_progress(self, old self, key, now)
        and earns_place(self, old self, key)
    }
  }

  // A file is turned away only for its size, or because it's new and there's no place for it.
  claim if result is :refused(:too_large) {
    request.upload.block_count > 11_068 and identical(self, old self)
  }

  claim if result is :refused(:no_room) {
    needs_place(old self, request.upload) and identical(self, old self)
  }

  // The reply names the block that the upload has reached.
  claim if result is :send(number, _) { number == wanted_block(self, request.upload) }

  // Without parity for that block, a request changes nothing, and is asked for it.
  claim if is_valid(old self) and wanted_parity(old self, request) is none {
    identical(self, old self)
      and (result is :send(_, _)) == is_admitted(old self, request.upload, result)
  }

  // Parity for that block is decoded with all that came before. The upload moves on exactly when
  // the bytes pass their checksum, and those bytes are the block that's saved.
  claim if is_valid(old self)
      and is_admitted(old self, request.upload, result)
      and wanted_parity(old self, request) is some(heard) {
    key = request.upload
    number = wanted_block(old self, key)
    decoded = decode_with(old self, key, heard)
    if not checksum.passes(decoded) {
      result is :send(asked, _) and asked == number and has_added(self, old self, key, heard)
    } else if number + 1 < key.block_count {
      result is :send(asked, _)
        and asked == number + 1
        and @blocks.row((key, number))?.bytes == decoded
    } else {
      result is :received | :refused(:damaged | :bad_file)
    }
  }

  // The last block ends an upload. If all of its blocks together are a file with the digest that
  // the radio gave, that file goes in the outbox. Otherwise it's refused.
  claim if is_valid(old self)
      and is_admitted(old self, request.upload, result)
      and result is not :send(_, _) {
    wanted_parity(old self, request) is some(heard)
      and has_finished(
        self,
        request.upload,
        result,
        accepted_bytes(old self, request.upload)
          + decode_with(old self, request.upload, heard)[..379],
      )
  }

  // A radio is told that its file has arrived exactly when the file has a receipt.
  claim (result is :received) == (@receipts.row(request.upload) is not none)

  // No request takes a file out of the outbox.
  claim if is_valid(old self) { keeps_outbox(self, old self) }

  // An upload's silence is counted from when it began, or from its latest parity.
  claim if @uploads.row(request.upload) is some(upload) and is_valid(old self) {
    if not has_begun(old self, request.upload) or wanted_parity(old self, request) is not none {
      upload.last_heard == now
    }
  }

  // A block that hasn't been tried is asked for with the crew's start.
  claim if result is :send(_, run) and @receptions.row(request.upload) is none {
    run.first == 0 and run.count == start_slices(self, request.upload.crew, least_start)
  }

  // Moving on to the next block leaves nothing of the last one's attempts.
  claim if result is :send(number, _)
      and number > 0
      and not is_wanted(old self, request.upload, number) {
    @receptions.row(request.upload) is none
  }

  // A block that's asked for again is asked for the slices that follow those that came in turn,
  // including any in this request. That count is saved for the next request to go on from.
  claim if result is :send(number, run)
      and is_valid(old self)
      and number == wanted_block(old self, request.upload) {
    in_turn = match wanted_parity(old self, request) {
      some(heard) => slices_in_turn_with(old self, request.upload, heard)
      none => slices_in_turn(old self, request.upload)
    }

    run.first == in_turn % 24 and slices_in_turn(self, request.upload) == in_turn
  }

  // A block that has failed is asked for one more slice, or for up to an eighth more, and always
  // for less than the eight that are its own size. After a fade, it's asked for the rest of its
  // crew's start or of the least start, if that's more.
  claim if result is :send(_, run) and @receptions.row(request.upload) is some(failed) {
    start = max(start_slices(self, request.upload.crew, least_start), least_start)
    rest = start - failed.slices_taken()
    run.count < 8
      and (run.count == 1
        or 8 * run.count <= failed.slices_in_turn
        or (failed.had_faded_packet and run.count <= rest))
      and (not failed.had_faded_packet or run.count >= min(rest, 7))
  }

  // A block is marked as faded by a faded packet of its own, which adds nothing to what it took.
  claim if result is :send(number, _)
      and is_valid(old self)
      and number == wanted_block(old self, request.upload)
      and wanted_parity(old self, request) is some(heard) {
    key = request.upload
    if weights.has_faded(heard.form, heard.bits) {
      had_faded_packet(self, key) and slices_taken(self, key) == slices_taken(old self, key)
    } else {
      had_faded_packet(self, key) == had_faded_packet(old self, key)
    }
  }

  // A crew's start rises only as a block of its own is accepted, which had failed before.
  claim every crew: CrewId {
    if start_slices(self, crew, least_start) > start_slices(old self, crew, least_start) {
      crew == request.upload.crew
        and (old self).receptions.row(request.upload) is not none
        and wanted_parity(old self, request) is some(heard)
        and checksum.passes(decode_with(old self, request.upload, heard))
    }
  }

  // A start falls by more than one only as a block of the crew's own decodes from a single packet,
  // and never below what that packet held.
  claim every crew: CrewId {
    if start_slices(self, crew, least_start) < start_slices(old self, crew, least_start) - 1 {
      crew == request.upload.crew
        and attempt_count(old self, request.upload) == 0
        and wanted_parity(old self, request) is some(heard)
        and checksum.passes(decode_with(old self, request.upload, heard))
        and start_slices(self, crew, least_start) >= heard.run.count
    }
  }

  // What's saved of a crew changes only as a block of its own is accepted, and then says whether
  // that was on the first try. So a least start leaves nothing behind until then.
  claim every crew: CrewId {
    if is_valid(old self) {
      if crew == request.upload.crew and accepts_block(old self, request, result) {
        is_on_streak(self, crew) == (attempt_count(old self, request.upload) == 0)
      } else {
        identical(@starts.row(crew), (old self).starts.row(crew))
      }
    }
  }

  // Whatever the least start was and now is, a crew isn't told to start with more while its blocks
  // go on decoding on the first try.
  claim every crew: CrewId {
    every earlier: StartCount {
      if is_on_streak(old self, crew) and is_on_streak(self, crew) {
        start_slices(self, crew, least_start) <= start_slices(old self, crew, earlier)
      }
    }
  }

  // Whatever a crew was asked for, once its packet decodes on the first try it isn't told to start
  // with more than that packet held, or 9. That goes for this reply, and under any later option.
  claim if is_valid(old self)
      and accepts_block(old self, request, result)
      and attempt_count(old self, request.upload) == 0
      and wanted_parity(old self, request) is some(heard) {
    most = max(heard.run.count, 9)
    (result is not :send(_, _) or (result is :send(_, run) and run.count <= most))
      and every later: StartCount { start_slices(self, request.upload.crew, later) <= most }
  }

  // Learning brings a start down below the least start, or further below it, only as a block of the
  // crew's own decodes from a single packet, and never below what that packet held.
  claim every crew: CrewId {
    start = start_slices(self, crew, least_start)
    if start < min(start_slices(old self, crew, least_start), least_start) {
      crew == request.upload.crew
        and attempt_count(old self, request.upload) == 0
        and wanted_parity(old self, request) is some(heard)
        and checksum.passes(decode_with(old self, request.upload, heard))
        and start >= heard.run.count
    }
  }

  // While the server goes on asking for a block, it keeps the parity that it had, and adds the new.
  claim if result is :send(number, _) and is_wanted(old self, request.upload, number) {
    if request.parity is some(parity) and parity.block == number {
      has_added(self, old self, request.upload, parity.slices)
    } else {
      identical(@receptions.row(request.upload), (old self).receptions.row(request.upload))
    }
  }

  // For as long as an upload goes on, its accepted blocks stay as they are.
  claim if result is :send(_, _) { keeps_blocks(self, old self, request.upload) }

  // No request touches another upload's parity or blocks, unless that upload was abandoned and its
  // place is needed.
  claim every other: UploadKey {
    if other != request.upload and not is_untouched(self, old self, other) {
      is_abandoned(old self, other, now)
        and needs_place(old self, request.upload)
        and is_forgotten(self, old self, other)
    }
  }

  key = request.upload
  if @receipts.has(key) { return :received }
  if key.block_count > survey.max_blocks { return :refused(:too_large) }
  if not @uploads.has(key) {
    place = @find_place(key.crew, now) else return :refused(:no_room)
    if request.parity?.block != 0 { return :send(0, @wanted_slices(key, least_start)) }
    @vacate(place)
    @uploads.insert(key, Upload { last_heard: now })
  }

  // Parity for any other block is a late copy, or else it wasn't asked for.
  if request.parity is some(parity) and parity.block == @wanted_block(key) {
    _ = @uploads.update(key, upload => { upload.last_heard = now })
    if @attempt(key, parity.slices) is some(decoded) {
      // Neither beginning the upload nor the attempt has changed what the claims start from.
      prove decoded.bytes == decode_with(old self, key, parity.slices)
      @accept(key, decoded, least_start)
    }
  }

  // allow(slow-guard): its `require` looks up one row in memory.
  if @wanted_block(key) == key.block_count { return @finish(key, now) }
  :send(@wanted_block(key), @wanted_slices(key, least_start))
}

// Returns none if the crew can't begin another upload. A free place comes before an abandoned one,
// so while there's room, a crew can come back to its parity after any length of time.
fn State.find_place(self, crew: CrewId, now: Moment) -> Place? {
  claim (result is some(:free)) == not is_full(self, crew)
  claim if result is some(:abandoned_by(key)) { is_abandoned(self, key, now) }

  everyone = @uploads.all().to_list()
  own = everyone.filter(((key, _)) => key.crew == crew)
  if own.size < max_uploads_per_crew and everyone.size < max_uploads { return :free }

  rivals = if own.size >= max_uploads_per_crew { own } else { everyone }
  (key, quietest) = rivals.min_by(((_, upload)) => upload.last_heard) else panic("it's full")
  if now - quietest.last_heard < abandoned_after { none } else { :abandoned_by(key) }
}

fn State.vacate(edit self, place: Place) {
  claim if is_valid(old self) { is_valid(self) }
  claim identical(self, State {
    ..old self,
    uploads: @uploads,
    blocks: @blocks,
    receptions: @receptions,
  })

  claim match place {
    :free => identical(self, old self)
    :abandoned_by(key) => is_forgotten(self, old self, key) and leaves_others(self, old self, key)
  }

  if place is :abandoned_by(key) { @forget(key) }
}

fn State.wanted_block(self, key: UploadKey) -> u16 {
  @uploads.get(key)?.wanted_block else panic("the upload has begun")
}

fn State.wanted_slices(self, key: UploadKey, least_start: StartCount) -> Run {
  start = @start_of(key.crew)
  failed = @receptions.get(key)
    else return Run { first: 0, count: start.for_new_block(least_start) }
  failed.more(start.for_failed_block(least_start))
}

fn State.start_of(self, crew: CrewId) -> Start { @starts.get(crew) else Start.new() }

fn State.attempt(edit self, key: UploadKey, heard: Slices) -> Block? {
  claim identical(self, State { ..old self, receptions: @receptions })
  claim @receptions.differs_only_at(old @receptions, key)
  claim has_added(self, old self, key, heard)
  claim (result is not none) == checksum.passes(decode_with(old self, key, heard))
  claim if result is some(accepted) { accepted.bytes == decode_with(old self, key, heard) }
  claim attempt_count(self, key) == attempt_count(old self, key) + 1
  claim slices_in_turn(self, key) == slices_in_turn_with(old self, key, heard)
  claim if (old @receptions).row(key) is none { slices_taken(self, key) <= heard.run.count }
  claim if weights.has_faded(heard.form, heard.bits)
      and (result is none or attempt_count(old self, key) > 0) {
    had_faded_packet(self, key) and slices_taken(self, key) == slices_taken(old self, key)
  } else {
    had_faded_packet(self, key) == had_faded_packet(old self, key)
      and slices_taken(self, key) >= heard.run.count
  }

  var reception = @receptions.get(key) else Reception.new()
  decoded = reception.attempt(heard)
  @receptions.put(key, reception)
  decoded
}

fn State.accept(edit self, key: UploadKey, take decoded: Block, least_start: StartCount) {
  claim accepted_bytes(self, key) == accepted_bytes(old self, key) + decoded.bytes[..379]
  claim identical(self, State {
    ..old self,
    starts: @starts,
    uploads: @uploads,
    blocks: @blocks,
    receptions: @receptions,
  })

  claim leaves_others(self, old self, key) and @receptions.row(key) is none
  claim @blocks.differs_only_at(old @blocks, (key, wanted_block(old self, key)))
  claim (old @uploads).row(key) is some(was)
    and @uploads.row(key) is some(upload)
    and upload.wanted_block == was.wanted_block + 1
    and upload.last_heard == was.last_heard
    and (old @blocks).row((key, was.wanted_block)) is none
    and @blocks.row((key, was.wanted_block))?.bytes == decoded.bytes

  claim @starts.differs_only_at(old @starts, key.crew)
  claim is_on_streak(self, key.crew) == (attempt_count(old self, key) == 1)
  spec before = start_slices(old self, key.crew, least_start)
  claim if attempt_count(old self, key) == 1 {
    after = start_slices(self, key.crew, least_start)
    min(before - 1, slices_taken(old self, key)) <= after <= before
      and min(min(before, least_start), slices_taken(old self, key)) <= after
      and after <= max(slices_taken(old self, key), 9)
  } else {
    start_slices(self, key.crew, least_start) >= before
  }

  reception = @receptions.get(key) else panic("a block is decoded from its reception")
  var start = @start_of(key.crew)
  start.learn(reception.attempts, reception.slices_taken(), least_start)
  @starts.put(key.crew, start)

  number = @wanted_block(key)
  @blocks.insert((key, number), decoded)
  _ = @uploads.update(key, upload => { upload.wanted_block += 1 })
  @receptions.remove(key)
}

// Ends an upload that has all of its blocks. They stay where they are if the file is received.
fn State.finish(edit self, key: UploadKey, now: Moment) -> Answer {
  require @wanted_block(key) == key.block_count
  claim result is :received | :refused(:damaged | :bad_file)
  claim leaves_others(self, old self, key) and @uploads.row(key) is none
  claim identical(@starts, old @starts) and identical(@old_outbox, old @old_outbox)
  claim @waiting.differs_only_at(old @waiting, key)
    and @receipts.differs_only_at(old @receipts, key)
  claim if result is :received {
    @receipts.row(key) is not none
      and identical(@blocks, old @blocks)
      and identical(@receptions, old @receptions)
  } else {
    is_forgotten(self, old self, key)
      and identical(@waiting, old @waiting)
      and identical(@receipts, old @receipts)
  }

  claim has_finished(self, key, result, accepted_bytes(old self, key))

  packed = @read_blocks(key, 0, key.block_count)
  if survey.digest(packed) != key.digest {
    @forget(key)
    return :refused(:damaged)
  }

  file = Survey.unpack(packed) else {
    @forget(key)
    return :refused(:bad_file)
  }

  @uploads.remove(key)
  @waiting.put(key, Label.of_file(file))
  @receipts.put(key, Receipt { received_at: now })
  :received
}

// Returns the part of a packed file that's in those blocks.
fn State.read_blocks(self, key: UploadKey, first: u16, end: u16) -> List<u8> {
  require first <= end
  claim result == payloads(self, key, end)[379 * Int(first)..]

  var bytes = List<u8>()
  bytes.reserve(block.payload_size * Int(end - first))
  for number in first..end {
    invariant bytes == payloads(self, key, number)[379 * Int(first)..]

    accepted = @blocks.get((key, number)) else panic("blocks are accepted in order")
    bytes.extend(accepted.payload())
  }

  bytes
}

fn State.forget(edit self, key: UploadKey) {
  claim identical(self, State {
    ..old self,
    uploads: @uploads,
    blocks: @blocks,
    receptions: @receptions,
  })

  claim is_forgotten(self, old self, key) and leaves_others(self, old self, key)

  @remove_blocks(key, @wanted_block(key))
  @receptions.remove(key)
  @uploads.remove(key)
}

fn State.remove_blocks(edit self, key: UploadKey, count: u16) {
  claim identical(self, State { ..old self, blocks: @blocks })
    and leaves_others(self, old self, key)
  claim every number: u16 {
    if number < count {
      @blocks.row((key, number)) is none
    } else {
      identical(@blocks.row((key, number)), (old @blocks).row((key, number)))
    }
  }

  for number in 0..count { @blocks.remove((key, number)) }
}

// How many files have ever been received. It never falls, since receipts are kept for good.
pub fn State.received_count(self) -> Size { @receipts.size() }
