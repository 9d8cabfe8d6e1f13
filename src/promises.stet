// What State.answer claims of every request, in the order of the rules in NOTES.md. Each promise
// compares the state `after` the request with the state `before` it, in the words of terms.stet.
part of state

// ## Rule 1: checksums

// Parity for the wanted block is decoded with all that came before. The upload moves on exactly
// when the bytes pass their checksum, and those bytes are the block that's saved.
spec fn accepts_by_checksum(after: State, before: State, request: Request, answer: Answer) -> Bool {
  key = request.upload
  if not is_admitted(before, key, answer) { return true }
  heard = wanted_parity(before, request) else return true
  number = wanted_block(before, key)
  decoded = decode_with(before, key, heard)
  if not checksum.passes(decoded) {
    asks_again(before, key, answer)
  } else if number + 1 < key.block_count {
    answer is :send(asked, _)
      and asked == number + 1
      and after.blocks.row((key, number))?.bytes == decoded
  } else {
    answer is :received | :refused(:damaged | :bad_file)
  }
}

// While an upload goes on, the reply names its wanted block, and its accepted blocks stay as they
// are.
spec fn goes_on_in_order(after: State, before: State, request: Request, answer: Answer) -> Bool {
  :send(number, _) = answer else return true
  number == wanted_block(after, request.upload) and keeps_blocks(after, before, request.upload)
}

// ## Rule 2: parity

// While the server goes on asking for a block, it keeps the parity that it had, and adds the new.
// Moving on to the next block leaves nothing of the last one's attempts.
spec fn keeps_parity(after: State, before: State, request: Request, answer: Answer) -> Bool {
  key = request.upload
  :send(number, _) = answer else return true
  if not asks_again(before, key, answer) { return number > 0 and is_untried(after, key) }
  match wanted_parity(before, request) {
    some(heard) => has_added(after, before, key, heard)
    none => identical(after.receptions.row(key), before.receptions.row(key))
  }
}

// Without parity for the wanted block, a request changes nothing, and is asked for it.
spec fn needs_parity_to_change(
  after: State,
  before: State,
  request: Request,
  answer: Answer,
) -> Bool {
  if wanted_parity(before, request) is not none { return true }
  identical(after, before)
    and (answer is :send(_, _)) == is_admitted(before, request.upload, answer)
}

// No request touches another upload's parity or blocks, unless that upload was abandoned and its
// place is needed.
spec fn spares_other_uploads(after: State, before: State, request: Request, now: Moment) -> Bool {
  every other: UploadKey {
    if other != request.upload and not is_untouched(after, before, other) {
      is_abandoned(before, other, now)
        and needs_place(before, request.upload)
        and is_forgotten(after, before, other)
    }
  }
}

// An upload's silence is counted from when it began, or from its latest parity.
spec fn notes_when_heard(after: State, before: State, request: Request, now: Moment) -> Bool {
  upload = after.uploads.row(request.upload) else return true
  upload.last_heard == now
    or (has_begun(before, request.upload) and wanted_parity(before, request) is none)
}

// ## Rule 3: starts

// A block that hasn't been tried is asked for with the crew's start.
spec fn asks_for_start(after: State, request: Request, answer: Answer, least: StartCount) -> Bool {
  :send(_, run) = answer else return true
  if not is_untried(after, request.upload) { return true }
  run.first == 0 and run.count == start_slices(after, request.upload.crew, least)
}

// What's saved of a crew changes only as a block of its own is accepted, and then says whether that
// was on the first try. So a least start leaves nothing behind until then.
spec fn learns_from_own_blocks(
  after: State,
  before: State,
  request: Request,
  answer: Answer,
) -> Bool {
  every crew: CrewId {
    if accepts_block_of(crew, before, request, answer) {
      is_on_streak(after, crew) == is_untried(before, request.upload)
    } else {
      identical(after.starts.row(crew), before.starts.row(crew))
    }
  }
}

// A crew's start rises only as a block of its own is accepted, which had failed before.
spec fn rises_only_after_failure(
  after: State,
  before: State,
  request: Request,
  answer: Answer,
  least: StartCount,
) -> Bool {
  every crew: CrewId {
    if start_slices(after, crew, least) > start_slices(before, crew, least) {
      accepts_block_of(crew, before, request, answer) and not is_untried(before, request.upload)
    }
  }
}

// Whatever the least start was and now is, a crew isn't told to start with more while its blocks go
// on decoding on the first try.
spec fn never_rises_on_streak(after: State, before: State, least: StartCount) -> Bool {
  every crew: CrewId {
    every earlier: StartCount {
      if is_on_streak(before, crew) and is_on_streak(after, crew) {
        start_slices(after, crew, least) <= start_slices(before, crew, earlier)
      }
    }
  }
}

// Whatever a crew was asked for, once its packet decodes on the first try it isn't told to start
// with more than that packet held, or 9. That goes for this reply, and under any later option.
spec fn stays_within_first_try(
  after: State,
  before: State,
  request: Request,
  answer: Answer,
) -> Bool {
  key = request.upload
  if not (accepts_block_of(key.crew, before, request, answer) and is_untried(before, key)) {
    return true
  }

  heard = wanted_parity(before, request) else return true
  most = max(heard.run.count, 9)
  (answer is not :send(_, _) or (answer is :send(_, run) and run.count <= most))
    and every later: StartCount { start_slices(after, key.crew, later) <= most }
}

// A start falls by more than one, or below the least start or further below it, only as a block of
// the crew's own decodes on the first try, which puts the crew on a streak. The start then stays at
// or above what that packet held.
spec fn falls_only_to_first_try(
  after: State,
  before: State,
  request: Request,
  answer: Answer,
  least: StartCount,
) -> Bool {
  every crew: CrewId {
    was = start_slices(before, crew, least)
    start = start_slices(after, crew, least)
    if start < was - 1 or start < min(was, least) {
      accepts_block_of(crew, before, request, answer)
        and is_on_streak(after, crew)
        and wanted_parity(before, request) is some(heard)
        and start >= heard.run.count
    }
  }
}

// ## Rule 4: a little more

// A block that has failed is asked for one more slice, or for up to an eighth more, and always for
// less than the eight that are its own size. After a fade, it's asked for the rest of its crew's
// start or of the least start, if that's more.
spec fn asks_for_little_more(
  after: State,
  request: Request,
  answer: Answer,
  least: StartCount,
) -> Bool {
  key = request.upload
  :send(_, run) = answer else return true
  if is_untried(after, key) { return true }
  rest = max(start_slices(after, key.crew, least), least) - slices_taken(after, key)
  run.count < 8
    and (run.count == 1
      or 8 * run.count <= slices_in_turn(after, key)
      or (had_faded_packet(after, key) and run.count <= rest))
    and (not had_faded_packet(after, key) or run.count >= min(rest, 7))
}

// A block that's asked for again is asked for the slices that follow those that came in turn,
// including any in this request. That count is saved for the next request to go on from.
spec fn asks_for_next_slices(
  after: State,
  before: State,
  request: Request,
  answer: Answer,
) -> Bool {
  key = request.upload
  if not asks_again(before, key, answer) { return true }
  in_turn = match wanted_parity(before, request) {
    some(heard) => slices_in_turn_with(before, key, heard)
    none => slices_in_turn(before, key)
  }

  answer is :send(_, run) and run.first == in_turn % 24 and slices_in_turn(after, key) == in_turn
}

// Only a faded packet of a block's own marks it as having had one, and adds nothing to what it
// took.
spec fn notes_fades(after: State, before: State, request: Request, answer: Answer) -> Bool {
  key = request.upload
  if not asks_again(before, key, answer) { return true }
  heard = wanted_parity(before, request) else return true
  if weights.has_faded(heard.form, heard.bits) {
    had_faded_packet(after, key) and slices_taken(after, key) == slices_taken(before, key)
  } else {
    had_faded_packet(after, key) == had_faded_packet(before, key)
  }
}

// ## Rule 5: the right file

// The last block ends an upload. If all of its blocks together are a file with the digest that the
// radio gave, that file goes in the outbox. Otherwise it's refused.
spec fn ends_by_digest(after: State, before: State, request: Request, answer: Answer) -> Bool {
  key = request.upload
  if not is_admitted(before, key, answer) or answer is :send(_, _) { return true }
  heard = wanted_parity(before, request) else return false
  sent = accepted_bytes(before, key) + decode_with(before, key, heard)[..379]
  has_finished(after, key, answer, sent)
}

// A file is turned away only for its size, or because it's new and there's no place for it.
spec fn turns_away_fairly(after: State, before: State, request: Request, answer: Answer) -> Bool {
  match answer {
    :refused(:too_large) => request.upload.block_count > 11_068 and identical(after, before)
    :refused(:no_room) => needs_place(before, request.upload) and identical(after, before)
    else => true
  }
}

// ## Rule 6: no lost file

// A radio is told that its file has arrived exactly when the file has a receipt.
spec fn answers_by_receipt(after: State, request: Request, answer: Answer) -> Bool {
  (answer is :received) == (after.receipts.row(request.upload) is not none)
}

// No request takes a file out of the outbox.
pub spec fn keeps_outbox(after: State, before: State) -> Bool {
  every key: UploadKey { keeps_waiting(after, before, key) }
}
