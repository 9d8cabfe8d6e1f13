// Moves finished files from the store's outbox to the folder where people collect them. It yields
// as it goes, so that radios are answered however long the backlog is.
import io
import tasks
import server/rules
import server/saved_state
import server/store
import /share/survey { Survey }
import /share/wire { UploadKey }
import ./state { State, database, is_waiting, keeps_waiting, piece_of }

const retry_interval = 1m

pub const file_received = tasks.Notify.new()

// Runs until it's canceled.
pub fn run(folder: Path) {
  while not tasks.is_canceled() { run_round(folder, Clock.monotonic() + retry_interval) }
}

// Tries each file once, whether it's waiting now or arrives before `end`.
fn run_round(folder: Path, end: MonotonicTime) {
  var tried = Set<UploadKey>()
  while Clock.monotonic() < end and not tasks.is_canceled() {
    // This count tells when a file has arrived, even if its wake came during a delivery. The
    // outbox's size wouldn't, since it's unchanged if one file leaves and another comes.
    received = database.state().received_count()
    for key in database.state().waiting.all().keys() {
      if not tasks.yield_now() { return }
      if not tried.add(key) { continue }

      // If a delivery is stopped for lack of memory, the server goes on, and tries it again later.
      tasks.isolated(() => deliver(folder, key)) catch e {
        Log.line("couldn't deliver a file from crew {key.crew}: {e}")
      }
    }

    time_left = end - Clock.monotonic()
    _ = file_received.wait_until(time_left, () => database.state().received_count() != received)
  }
}

// A crash partway through leaves the file in the outbox, and it's saved again under the same name.
fn deliver(folder: Path, key: UploadKey) {
  // A file leaves the outbox only once its contents are safely saved in its crew's folder.
  claim before State.mark_delivered(_, marked) {
    marked == key and any write_contents(read_from, asked, _) returned _ {
      asked == key
        and read_from.waiting.row(key) is some(label)
        and any io.save_with(path, durable, _) returned _ {
          path == delivered_path(folder, key, label.name) and durable
        }
    }
  }

  claim write_contents.calls.size <= 1
  claim io.save_with.calls.size <= 1
  claim never uses files except [io.make_folders, io.save_with, saved_state.Store, store.DiskReads]

  saved = database.state()
  label = saved.label(key)
  io.make_folders(crew_folder(folder, key))
  io.save_with(delivered_path(folder, key, label.name), add => write_contents(saved, key, add))
  mark_delivered(key)
  Log.line("delivered {delivered_name(label.name, key.digest)} from crew {key.crew}")
}

fn write_contents(saved: Frozen<State>, key: UploadKey, add: fn([u8]) fails io.Error) {
  // It writes each of the file's pieces in turn, and succeeds only if it has written them all.
  claim before write_piece(piece, _) {
    every file: Survey {
      if is_waiting(saved, key, file) { piece == piece_of(file, write_piece.calls.size) }
    }
  }

  claim if succeeds {
    write_piece.calls.size == saved.waiting.row(key)?.piece_count() and write_piece never failed
  }

  for number in 0..saved.label(key).piece_count() {
    invariant write_piece.calls.size == number

    // allow(slow-guard): its `require` looks up one row in memory.
    piece = store.read_state(copy saved, state => state.piece(key, number))
    prove every file: Survey {
      if is_waiting(saved, key, file) { piece == piece_of(file, number) }
    }

    write_piece(piece, add)
    _ = tasks.yield_now()
  }
}

// A claim can't ask about the calls of `add` itself.
fn write_piece(piece: [u8], add: fn([u8]) fails io.Error) { add(piece) }

fn crew_folder(folder: Path, key: UploadKey) -> Path { "{folder}/crew-{key.crew}" }

fn delivered_path(folder: Path, key: UploadKey, name: survey.Name) -> Path {
  "{crew_folder(folder, key)}/{delivered_name(name, key.digest)}"
}

fn mark_delivered(key: UploadKey) {
  claim saved_state.Database.change.calls.size <= 1

  database.change(rules.no_caller(), (state, _) => {
    claim every other: UploadKey { other == key or keeps_waiting(state, old state, other) }

    // allow(slow-guard): its `require` looks up one row in memory.
    state.mark_delivered(key)
  })
}

// The digest goes in the name, so that a file never replaces a different one.
fn delivered_name(name: survey.Name, digest: u64) -> Text {
  match name.cut_last('.') {
    (stem, some(extension)) => "{stem}.{digest.hex(16)}.{extension}"
    (_, none) => "{name}.{digest.hex(16)}"
  }
}

expect delivered_name("plot.12.csv", 0xabc) == "plot.12.0000000000000abc.csv"
expect delivered_name("notes", 0xffff_0000_0000_0001) == "notes.ffff000000000001"
