// The server on old data. README.md here says what each layout is, and what each folder holds.
import random
import server/rules
import server/saved_state
import server/saved_state_disk
import server/scenarios { kill, main_host, power_loss, read_file_bytes, start, wait }
import server/store
import /share/code { Run }
import /share/survey { Survey }
import /share/wire { Answer, UploadKey }
import /src/main as server
import /src/scenes/helpers {
  Sample, arguments, ff_csv, lose_power_and_restart, numbered_file, odd_csv, padded_files, ridge,
  two_csv,
}

with scenarios

const layout_1 = embed "../../test/old-data/layout-1/"
const layout_1_reopened = embed "../../test/old-data/layout-1-reopened/"
const layout_2 = embed "../../test/old-data/layout-2/"
const layout_4 = embed "../../test/old-data/layout-4/"

// The scene has to start the server.
fn with_data(folder: [(Str, [u8])], scene: fn()) {
  paths = folder.map(((name, _)) => "data/{name}")
  files = List.filled_by(paths.size, i => (paths[i][..], folder[i].1[..]))
  scenarios.run(server.main, autostart: false, settings: arguments, files: files, scene)
}

// ## Layout 1, which the first version wrote

// The office collects the padded files, and neither a restart nor a radio brings one back.
fn expect_none_comes_back() {
  wait(1s)
  kill()
  for sample in padded_files { sample.collect() }

  start([])
  for sample in padded_files {
    expect sample.upload() == :received and not sample.is_delivered()
  }
}

test "the first version's waiting files are delivered once, however they were padded" {
  with_data(layout_1, () => {
    start([])
    for sample in padded_files { expect sample.is_delivered() }

    expect_none_comes_back()
  })
}

test "padded files that were left in the old outbox are delivered once" {
  with_data(layout_1_reopened, () => {
    start([])
    expect odd_csv.is_delivered() and two_csv.is_delivered() and not ff_csv.is_delivered()
    expect_none_comes_back()
  })
}

// The tables in which the first version kept the files that it had acknowledged.
type FirstState {
  outbox: store.Table<UploadKey, Survey> = store.Table(),
  receipts: store.Table<UploadKey, FirstReceipt> = store.Table(),
}

data FirstReceipt { received_at: Moment }

FirstState is store.Tables

FirstState is saved_state.Stored {
  fn rules(_before: FirstState, _after: FirstState, edit _tx: saved_state.Tx) {}
}

const first_database = saved_state.Database<FirstState>.new()

fn acknowledge_as_first_version(files: [Sample]) -> u8 {
  with saved_state.Store = saved_state_disk.open_in(first_database, "data") {
    first_database.upkeep().run(() => {
      for sample in files {
        key = sample.transfer.key
        first_database.change(rules.no_caller(), (state, tx) => {
          state.outbox.put(key, sample.file)
          state.receipts.put(key, FirstReceipt { received_at: tx.now })
        })
      }
    })
  }

  0
}

// Old files are moved 64 blocks at a time, so these go past that.
type FewBlocks = Int where 0 <= it <= 130
type SpareBytes = Int where 0 <= it < 379
data Shape { full_blocks: FewBlocks, spare_bytes: SpareBytes, extra_blocks: FewBlocks, filler: u8 }
type Shapes = List<Shape> where it.size <= 3

fn Shape.sample(self, number: Int) -> Sample {
  name = numbered_file(number).name
  size = max(379 * (@full_blocks + 1) - survey.contents_offset(name) - @spare_bytes, 0)
  to_block_end = (-survey.contents_offset(name) - size).floor_mod(379)
  file = Survey { name, contents: random.new(number).bytes(size) }
  Sample.padded(file, List.filled(to_block_end + 379 * @extra_blocks, @filler))
}

test "any file that the first version could acknowledge is delivered as sent" (shapes: Shapes) {
  files = List.filled_by(shapes.size, number => shapes[number].sample(number))
  scenarios.run(
    server.main,
    autostart: false,
    settings: arguments,
    other_programs: _ => acknowledge_as_first_version(files),
    () => {
      expect main_host().run_command("", program: "first-version").exit_code == 0
      start([])
      for sample in files {
        expect sample.is_delivered() and sample.upload() == :received
      }
    },
  )
}

// ## Layout 2, in which a waiting file is one row

const old_csv =
  Sample(7, Survey { name: "old.csv", contents: List.filled_by(30_000, i => u8.wrap(i / 7)) })

test "layout 2's waiting file is delivered, and its half-heard block is finished" {
  with_data(layout_2, () => {
    start([])
    expect old_csv.is_delivered()
    expect old_csv.ask() == :received

    half = Sample(7, numbered_file(0))
    expect half.ask() == :send(0, Run { first: 6, count: 1 })
    expect half.send(0, 6, 6) == :received
    expect half.is_delivered()
  })
}

test "whatever fails in the first run on layout 2, its file is delivered" {
  with_data(layout_2, () => {
    simulate(() => {
      start([])
      wait(1s)
    })

    power_loss()
    expect read_file_bytes(old_csv.path()) is none or old_csv.is_delivered()

    start([])
    expect old_csv.is_delivered()
  })
}

// ## Layout 4, in which bits have no weights

test "a bit that was saved in layout 4 weighs the same as a plain one" {
  with_data(layout_4, () => {
    start([])
    expect ridge.send(0, 0, 12) == :send(0, Run { first: 12, count: 1 })

    // The two packets have canceled out, and the first isn't weighed again as it's read back.
    lose_power_and_restart()
    expect ridge.send(0, 0, 12) == :send(1, Run { first: 0, count: 12 })
  })
}

test "a bit that was saved in layout 4 is outvoted by one of weight 5, and not by one of 3" {
  (weight, answer) = each(
    (5, Answer.send(1, Run { first: 0, count: 12 })),
    (3, Answer.send(0, Run { first: 12, count: 1 })),
  )
  with_data(layout_4, () => {
    start([])
    expect ridge.send_graded(0, 0, 12, _ => u8(weight)) == answer
  })
}
