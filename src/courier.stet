// Moves finished files from the store's outbox to the folder where people collect them.
import io
import tasks
import server/rules
import server/saved_state
import /share/survey { Survey }
import /share/wire { UploadKey }
import ./state { State, database }

const retry_interval = 1m

pub const file_received = tasks.Notify.new()

// Runs until it's canceled.
pub fn run(folder: Path) {
  while not tasks.is_canceled() { run_round(folder, Clock.monotonic() + retry_interval) }
}

// Tries each file once, whether it's waiting now or arrives before `end`.
fn run_round(folder: Path, end: MonotonicTime) {
  var tried = Set<UploadKey>()
  while Clock.monotonic() < end and not tasks.is_canceled() {
    seen = database.state().received_count()
    for key in database.state().outbox.all().keys() {
      if tasks.is_canceled() { return }
      if not tried.add(key) { continue }
      deliver(folder, key) catch e {
        Log.line("couldn't deliver a file from crew {key.crew}: {e}")
      }
    }

    time_left = end - Clock.monotonic()
    _ = file_received.wait_until(time_left, () => database.state().received_count() != seen)
  }
}

// A crash partway through leaves the file in the outbox, and it's saved again under the same name.
fn deliver(folder: Path, key: UploadKey) {
  // A file leaves the outbox only once its contents are safely saved in its crew's folder.
  claim before State.mark_delivered(_, marked) {
    marked == key and any waiting_file(_, asked) returned file {
      asked == key and any io.save(path, contents, durable) returned _ {
        path == delivered_path(folder, key, file.name) and contents == file.contents and durable
      }
    }
  }

  claim io.save.calls.size <= 1
  claim never uses files except [io.make_folders, io.save, saved_state.Store]

  file = waiting_file(database.state(), key)
  io.make_folders(crew_folder(folder, key))
  io.save(delivered_path(folder, key, file.name), file.contents)
  mark_delivered(key)
  Log.line("delivered {delivered_name(file.name, key.digest)} from crew {key.crew}")
}

fn waiting_file(saved: State, key: UploadKey) -> Survey {
  claim saved.outbox.row(key) == result

  saved.outbox.get(key) else panic("only the courier empties the outbox")
}

fn crew_folder(folder: Path, key: UploadKey) -> Path { "{folder}/crew-{key.crew}" }

fn delivered_path(folder: Path, key: UploadKey, name: survey.Name) -> Path {
  "{crew_folder(folder, key)}/{delivered_name(name, key.digest)}"
}

fn mark_delivered(key: UploadKey) {
  claim saved_state.Database.change.calls.size <= 1

  database.change(rules.no_caller(), (state, _) => {
    claim state.outbox.differs_only_at(old state.outbox, key)

    state.mark_delivered(key)
  })
}

// The digest goes in the name, so that a file never replaces a different one.
fn delivered_name(name: survey.Name, digest: u64) -> Text {
  match name.cut_last('.') {
    (stem, some(extension)) => "{stem}.{digest.hex(16)}.{extension}"
    (_, none) => "{name}.{digest.hex(16)}"
  }
}

expect delivered_name("plot.12.csv", 0xabc) == "plot.12.0000000000000abc.csv"
expect delivered_name("notes", 0xffff_0000_0000_0001) == "notes.ffff000000000001"
