// Moves finished files from the store's outbox to the folder where people collect them.
import io
import tasks
import server/rules
import /share/survey { Survey }
import /share/wire { UploadKey }
import ./state { database }

const retry_interval = 1m

pub const file_received = tasks.Notify.new()

// Runs until it's canceled.
pub fn run(folder: Path) {
  while not tasks.is_canceled() {
    seen = database.state().received_count()
    for key in database.state().outbox.all().keys() {
      if tasks.is_canceled() { return }
      deliver(folder, key) catch e {
        Log.line("couldn't deliver a file from crew {key.crew}: {e}")
      }
    }

    _ = file_received.wait_until(retry_interval, () => database.state().received_count() != seen)
  }
}

// A crash partway through leaves the file in the outbox, and it's saved again under the same name.
fn deliver(folder: Path, key: UploadKey) {
  claim before mark_delivered(_) { io.save returned _ }

  file = database.state().outbox.get(key) else panic("only the courier empties the outbox")
  crew_folder: Path = "{folder}/crew-{key.crew}"
  name = delivered_name(file.name, key.digest)
  io.make_folders(crew_folder)
  io.save("{crew_folder}/{name}", file.contents)
  mark_delivered(key)
  Log.line("delivered {name} from crew {key.crew}")
}

fn mark_delivered(key: UploadKey) {
  database.change(rules.no_caller(), (state, _) => state.mark_delivered(key))
}

// The digest goes in the name, so that a file never replaces a different one.
fn delivered_name(name: survey.Name, digest: u64) -> Text {
  match name.cut_last('.') {
    (stem, some(extension)) => "{stem}.{digest.hex(16)}.{extension}"
    (_, none) => "{name}.{digest.hex(16)}"
  }
}

expect delivered_name("plot.12.csv", 0xabc) == "plot.12.0000000000000abc.csv"
expect delivered_name("notes", 0xffff_0000_0000_0001) == "notes.ffff000000000001"
