// These tests run the real main on a simulated network, disk and clock.
import random
import tasks
import server/rules
import server/scenarios {
  checkpoint, becomes_true, kill, main_host, read_file_bytes, set_disk_fault, wait, power_loss,
  start, send_sigterm, udp_connect_to, write_bytes, write_file,
}
import /share/block { Slices }
import /share/checksum
import /share/code { Run }
import /share/forest
import /share/survey { Survey }
import /share/viterbi
import /share/votes { Votes }
import /share/weights { Weight }
import /share/wire { CrewId, Answer, Parity, Reply, Request, UploadKey }
import ./scenes/helpers {
  Sample, answer_to, arguments, block_folder, exchange, ff_csv, flipped, graded, long,
  lose_power_and_restart, numbered_file, odd_csv, padded_files, plot, restart_under, ridge,
  saved_rows, text_file, two_csv, unblock_folder, with_server,
}

with scenarios

test "an offer is told what to send, and the upload begins with its first parity" {
  with_server(() => {
    expect plot.ask() == :send(0, Run { first: 0, count: 12 })
    expect plot.request(none, tag: 2) == :send(0, Run { first: 0, count: 12 })
    expect saved_rows().uploads == 0
    expect plot.send(0, 0, 6) is some(:send(0, _))
    expect saved_rows().uploads == 1
  })
}

// Fewer than eight slices hold fewer bits than a block has, so these can't decode alone.
test "parity from before a power failure is combined with what comes after" {
  with_server(() => {
    expect plot.send(0, 0, 6) == :send(0, Run { first: 6, count: 1 })
    lose_power_and_restart()
    expect plot.ask() == :send(0, Run { first: 6, count: 1 })
    expect plot.send(0, 6, 3) is some(:send(1, _))
    expect plot.send(1, 0, 9) == :received
  })
}

test "a crew's start outlasts a restart" {
  with_server(() => {
    expect plot.send(0, 0, 6) is some(:send(0, _))
    expect plot.send(0, 6, 14) == :send(1, Run { first: 0, count: 16 })
    lose_power_and_restart()
    expect plot.ask() == :send(1, Run { first: 0, count: 16 })
  })
}

test "a block that decodes at once from slices out of turn doesn't lower the start" {
  (first, count) = each((1, 24), (12, 12))
  with_server(() => {
    expect ridge.send(0, first, count) == :send(1, Run { first: 0, count: 12 })
  })
}

test "slices that came out of turn count toward what a block took, even after a restart" {
  (early, asked, late) = each(((18, 6), 0, (0, 18)), ((0, 6), 6, (7, 17)))
  restarts = each(false, true)
  with_server(() => {
    expect ridge.send(0, early.0, early.1) == :send(0, Run { first: asked, count: 1 })
    if restarts {
      kill()
      start([])
    }

    expect ridge.send(0, late.0, late.1) == :send(1, Run { first: 0, count: 18 })

    // Slices out of turn don't lower a start that was learned, either.
    expect ridge.send(1, 1, 24) == :send(2, Run { first: 0, count: 18 })
  })
}

test "slices that arrive twice count once toward what a block took" {
  with_server(() => {
    for _ in 0..2 {
      expect ridge.send(0, 0, 6) == :send(0, Run { first: 6, count: 1 })
    }

    expect ridge.send(0, 6, 8) == :send(1, Run { first: 0, count: 13 })
  })
}

test "a failed block is asked for the slices that follow, however often the radio asks" {
  with_server(() => {
    expect long.send(0, 0, 6) == :send(0, Run { first: 6, count: 1 })
    expect long.ask() == :send(0, Run { first: 6, count: 1 })
    expect long.send(0, 6, 1) == :send(0, Run { first: 7, count: 1 })
  })
}

test "parity for another block doesn't disturb the one that's wanted" {
  with_server(() => {
    expect plot.send(1, 0, 24) is some(:send(0, Run { first: 0, .. }))
    expect plot.send(0, 0, 9) is some(:send(1, _))
    expect plot.send(1, 0, 6) == :send(1, Run { first: 6, count: 1 })
    expect plot.send(0, 0, 24) == :send(1, Run { first: 6, count: 1 })
    expect plot.send(1, 6, 3) == :received
  })
}

test "packets for one block that arrive at once are all used" {
  with_server(() => {
    _ = simulate(only: [], () => tasks.map_index(3, i => plot.send(0, 3 * i, 3)))
    expect plot.ask() is some(:send(1, _))
  })
}

test "each version of a file is delivered to its crew's folder" {
  with_server(() => {
    emptied = Sample(7, text_file(plot.file.name, ""))
    expect plot.upload() == :received and emptied.upload() == :received
    expect plot.is_delivered() and emptied.is_delivered()
    expect not Sample(8, plot.file).is_delivered() and saved_rows().outbox == 0
  })
}

test "a last block that arrives several times at once is acknowledged each time, and delivered once" {
  with_server(() => {
    expect plot.send(0, 0, 9) is some(:send(1, _))
    parity = plot.transfer.parity(1, code.every_slice)
    answers = simulate(only: [], () => tasks.map_index(3, i => plot.request(parity, tag: u16(i))))
    expect answers.all(answer => answer == :received) and plot.is_delivered()

    // Someone collects the file, and a restart and another copy don't bring it back.
    wait(1s)
    power_loss()
    plot.collect()
    start([])
    expect plot.send(1, 0, 24) == :received
    expect not plot.is_delivered() and saved_rows().uploads == 0
  })
}

test "a file that the office deleted comes back only if the crew renames it" {
  with_server(() => {
    expect plot.upload() == :received and plot.is_delivered()
    plot.collect()
    expect plot.upload() == :received and not plot.is_delivered()

    renamed = Sample(7, Survey { ..plot.file, name: "plot-again.csv" })
    expect renamed.upload() == :received and renamed.is_delivered()
  })
}

// A name that was acknowledged but couldn't be written would stay in the outbox for good.
fn expect_delivery(name: survey.Name) {
  with_server(() => {
    expect Sample(7, text_file(name, "")).upload() == :received
    wait(1s)
    expect saved_rows().outbox == 0
  })
}

test "a file with an awkward name is delivered" {
  expect_delivery(
    each("-", " ", "~", "a.", "a..", "a..b", "c:", "CON", "*?", "%2f", "ä".repeat(64))
  )
}

test "a file with any name that's allowed is delivered" (name: survey.Name) {
  expect_delivery(name)
}

test "a file that can't be delivered waits, and doesn't hold up the others" {
  with_server(() => {
    block_folder(7)
    since = checkpoint()
    expect plot.upload() == :received and Sample(8, plot.file).upload() == :received
    expect Sample(8, plot.file).is_delivered()
      and since.was_logged("couldn't deliver a file from crew 7")

    unblock_folder(7)
    wait(1m)
    expect plot.is_delivered()
  })
}

fn failed_deliveries(since: scenarios.Checkpoint, crew: CrewId) -> Int {
  since.log_lines().count(line => line.contains("couldn't deliver a file from crew {crew}:"))
}

test "a file that arrives doesn't have every waiting file tried again" {
  with_server(() => {
    block_folder(7)
    since = checkpoint()
    for number in 0..10 {
      expect Sample(7, numbered_file(number)).upload() == :received
    }

    expect failed_deliveries(since, 7) == 10
  })
}

type Pause = Int where 0 <= it <= 90
data Arrival { is_blocked: Bool, seconds_to_next: Pause }
type Arrivals = List<Arrival> where it.size <= 8

test "whatever else arrives, a file is tried at once, and then once a minute" (arrivals: Arrivals) {
  with_server(() => {
    var blocked = List<(CrewId, scenarios.Checkpoint)>()
    for number, arrival in arrivals {
      crew = u16(number)
      if arrival.is_blocked {
        block_folder(crew)
        blocked.push((crew, checkpoint()))
      }

      expect Sample(crew, numbered_file(number)).upload() == :received
      expect arrival.is_blocked or Sample(crew, numbered_file(number)).is_delivered()
      wait(1s * arrival.seconds_to_next)
    }

    // A file takes under a second to send, and its first retry may come at any time after that.
    wait(1s)
    for (crew, since) in blocked {
      elapsed = checkpoint().at - since.at
      retries = failed_deliveries(since, crew) - 1
      expect (elapsed - 1_000) / 60_000 <= retries <= elapsed.ceil_div(60_000)
    }
  })
}

test "parity that can't be saved isn't answered" {
  with_server(() => {
    set_disk_fault(:full)
    expect plot.send(0, 0, 9) is none
    set_disk_fault(:ok)
    expect becomes_true(1m, () => plot.upload() == :received)
    expect plot.is_delivered()
  })
}

test "the server outlasts a bad disk, and then delivers every file that was waiting" {
  with_server(() => {
    since = checkpoint()
    block_folder(7)
    for number in 0..2 {
      expect Sample(7, numbered_file(number)).upload() == :received
    }

    unblock_folder(7)
    set_disk_fault(each(:error, :full, :slow(200s)))
    expect Sample(8, plot.file).upload() is none
    wait(3m)
    set_disk_fault(:ok)
    wait(5m)

    expect since.exit_codes() == [] and Sample(8, plot.file).upload() == :received
    expect Sample(7, numbered_file(0)).is_delivered() and Sample(7, numbered_file(1)).is_delivered()
    expect Sample(8, plot.file).is_delivered()
  })
}

test "whatever fails, a file that was acknowledged is delivered, and no part of one is" {
  with_server(() => {
    expect plot.send(0, 0, 9) is some(:send(1, _))
    answer = simulate(() => plot.send(1, 0, 9))
    power_loss()
    expect read_file_bytes(plot.path()) is none or plot.is_delivered()

    start([])
    if answer != :received { expect plot.upload() == :received }
    expect plot.is_delivered()
  })
}

test "a datagram that isn't a request gets no reply" {
  with_server(() => {
    expect exchange("stranger", "hello").is_empty()
    expect exchange("stranger", List.filled(wire.max_request_size, u8(0))).is_empty()
    expect exchange("stranger", List.filled(9_000, u8(1))).is_empty()
    expect plot.ask() is not none
  })
}

test "the server stops promptly when it's told to" {
  with_server(() => {
    since = checkpoint()
    send_sigterm()
    expect since.exit_codes() == [0] and checkpoint().at - since.at < 1000
  })
}

// ## Graded packets

test "a graded packet is answered, unless its size is wrong or its header says nothing" {
  with_server(() => {
    offer = graded(Request { tag: 1, upload: ridge.transfer.key }.encode())
    expect offer.size == 288 and answer_to(offer) == :send(0, Run { first: 0, count: 12 })

    (header, parity) = ridge.packet(0, 0, 12)
    packet = graded(header + parity)
    for dropped in [
      packet + [0],
      copy packet[..packet.size - 1],
      graded(header, 0) + graded(parity),
      graded(header) + parity,
      header + graded(parity),
    ] {
      expect exchange("gateway", dropped).is_empty()
    }

    expect packet.size == 2_592 and answer_to(packet) == :send(1, Run { first: 0, count: 12 })
  })
}

fn with_every_fifth_flipped(bits: [u8]) -> List<u8> {
  var heard = copy bits
  for bit in 0..8 * bits.size by 5 { heard[bit / 8] ^= u8(0x80) >> (bit % 8) }

  heard
}

test "guesses don't outvote clear bits, in a header or in a block" {
  with_server(() => {
    (header, parity) = ridge.packet(0, 0, 24)
    parts = [header, parity].map(part => with_every_fifth_flipped(part))
    expect exchange("gateway", parts[0] + parts[1]).is_empty()

    packet = parts.flat_map(part => weights.grade(part, bit => if bit % 5 == 0 { 1 } else { 7 }))
    expect answer_to(packet) == :send(1, Run { first: 0, count: 12 })
  })
}

test "a plain bit is outvoted by one of weight 5, and not by one of weight 3" {
  (weight, answer) = each(
    (5, Answer.send(1, Run { first: 0, count: 12 })),
    (3, Answer.send(0, Run { first: 12, count: 1 })),
  )
  restarts = each(false, true)
  with_server(() => {
    (header, parity) = ridge.packet(0, 0, 12)
    expect answer_to(header + flipped(parity)) == :send(0, Run { first: 12, count: 1 })
    if restarts { lose_power_and_restart() }
    expect ridge.send_graded(0, 0, 12, _ => u8(weight)) == answer
  })
}

// ## Fades

test "after a fade, the rest of the start is asked for, and the start doesn't rise" {
  restarts = each(false, true)
  with_server(() => {
    expect ridge.send_graded(0, 0, 12, _ => 0) == :send(0, Run { first: 12, count: 7 })
    if restarts { lose_power_and_restart() }
    expect ridge.send(0, 12, 7) == :send(0, Run { first: 19, count: 5 })
    if restarts { lose_power_and_restart() }
    expect ridge.send(0, 19, 5) == :send(1, Run { first: 0, count: 12 })
  })
}

test "a packet has faded if its parity's weights average less than 1, and not if exactly 1" {
  (first_weight, count) = each((1, 1), (0, 7))
  with_server(() => {
    (header, parity) = ridge.packet(0, 0, 12)
    heard = weights.grade(flipped(parity), bit => if bit == 0 { u8(first_weight) } else { 1 })
    expect answer_to(graded(header) + heard) == :send(0, Run { first: 12, count })
  })
}

test "faded packets still vote" {
  restarts = each(false, true)
  with_server(() => {
    expect ridge.send_graded(0, 0, 12, bit => u8(bit % 2)) == :send(0, Run { first: 12, count: 7 })
    if restarts { lose_power_and_restart() }
    expect ridge.send_graded(0, 0, 12, bit => u8(1 - bit % 2))
      == :send(1, Run { first: 0, count: 12 })
  })
}

test "a faded packet that decodes at the first try counts toward what its block took" {
  with_server(() => {
    expect ridge.send_graded(0, 0, 24, bit => if bit == 0 { 0 } else { 1 })
      == :send(1, Run { first: 0, count: 12 })
  })
}

// ## A least start

// Asks what to send, and sends those blocks as asked. Returns how many slices each was asked for.
fn starts_of(first: u16, last: u16) -> List<Int> {
  var answer = long.ask(), starts = List<Int>()
  for number in first..=last {
    some(:send(_, run)) = answer else panic("block {number} wasn't asked for")
    expect answer == :send(number, Run { first: 0, count: run.count })
    starts.push(run.count)
    answer = long.send(number, 0, run.count)
  }

  starts
}

test "a new crew starts with 12 slices or the least start, whichever is more" {
  (least_start, count) =
    each((some(16), 16), (some(24), 24), (some(10), 12), (some(9), 12), (none, 12))
  with_server(() => {
    restart_under(least_start)
    expect long.ask() == :send(0, Run { first: 0, count })
  })
}

test "a start stops coming down at the least start" {
  (least_start, last) = each((some(10), 10), (none, 9))
  with_server(() => {
    restart_under(least_start)
    expect starts_of(0, 7) == [12, 12, 12, 12, 11, 10, last, last]
  })
}

test "when the least start is dropped, a start comes down from where it is" {
  with_server(() => {
    restart_under(16)
    expect starts_of(0, 5) == [16, 16, 16, 16, 16, 16]
    restart_under(none)
    expect starts_of(6, 8) == [16, 15, 14]
  })
}

test "a first try brings a start below the least start, but a failure is learned from there" {
  with_server(() => {
    restart_under(16)
    expect long.send(0, 0, 12) == :send(1, Run { first: 0, count: 12 })
    expect long.send(1, 0, 6) == :send(1, Run { first: 6, count: 1 })
    expect long.send(1, 6, 14) == :send(2, Run { first: 0, count: 18 })
  })
}

test "a first try with fewer than 9 slices leaves a start of 9" {
  with_server(() => {
    restart_under(16)
    expect long.send(0, 0, 8) == :send(1, Run { first: 0, count: 9 })
  })
}

test "a crew that was asked just before the least start was set isn't then asked for more" {
  with_server(() => {
    expect long.ask() == :send(0, Run { first: 0, count: 12 })
    restart_under(18)
    for number in 0..u16(6) {
      expect long.send(number, 0, 12) == :send(number + 1, Run { first: 0, count: 12 })
    }

    expect long.send(6, 0, 6) == :send(6, Run { first: 6, count: 1 })
    expect long.send(6, 6, 14) == :send(7, Run { first: 0, count: 19 })
  })
}

test "a least start that's raised between a request and its packet lifts only other crews" {
  with_server(() => {
    restart_under(16)
    expect long.ask() == :send(0, Run { first: 0, count: 16 })
    restart_under(24)
    expect long.send(0, 0, 16) == :send(1, Run { first: 0, count: 16 })

    other = Sample(8, plot.file)
    expect other.ask() == :send(0, Run { first: 0, count: 24 })
    expect other.send(0, 0, 24) == :send(1, Run { first: 0, count: 24 })
  })
}

test "a known crew goes up to the least start, and keeps that only once a block is accepted" {
  with_server(() => {
    expect long.send(0, 0, 6) is some(:send(0, _))
    expect long.send(0, 6, 8) == :send(1, Run { first: 0, count: 13 })
    restart_under(16)
    expect long.ask() == :send(1, Run { first: 0, count: 16 })
    restart_under(none)
    expect long.ask() == :send(1, Run { first: 0, count: 13 })

    restart_under(16)
    expect long.send(1, 0, 16) == :send(2, Run { first: 0, count: 16 })
    restart_under(none)
    expect long.ask() == :send(2, Run { first: 0, count: 16 })
  })
}

test "after a fade, the rest of the least start is asked for" {
  with_server(() => {
    restart_under(16)
    expect long.send_graded(0, 0, 16, _ => 0) == :send(0, Run { first: 16, count: 7 })
    expect long.send(0, 16, 7) == :send(0, Run { first: 23, count: 7 })
  })
}

test "a crew whose blocks decode at once isn't lifted to the least start until one fails" {
  (blocks, count) = each((1, 12), (4, 11), (7, 9))
  (more, learned) = each((6, 16), (14, 18))
  next = u16(blocks)
  with_server(() => {
    _ = starts_of(0, next - 1)
    restart_under(16)

    // Nor does it come down any further.
    expect starts_of(next, next + 4) == List.filled(5, count)

    expect long.send(next + 5, 0, 6) == :send(next + 5, Run { first: 6, count: 1 })
    expect long.send(next + 5, 6, more) == :send(next + 6, Run { first: 0, count: learned })
  })
}

test "a block that fades goes by the least start, even if those before it decoded at once" {
  with_server(() => {
    expect starts_of(0, 0) == [12]
    restart_under(16)
    expect long.send_graded(1, 0, 12, _ => 0) == :send(1, Run { first: 12, count: 7 })
    expect long.send(1, 12, 7) == :send(1, Run { first: 19, count: 7 })

    // No block was accepted under the option, so it has left nothing behind.
    restart_under(none)
    expect long.ask() == :send(1, Run { first: 19, count: 5 })
  })
}

test "changing the least start loses no accepted block, and no parity" {
  (earlier, later) = each((none, some(16)), (some(16), some(24)), (some(16), none))
  with_server(() => {
    restart_under(earlier)
    expect plot.send(0, 0, 9) is some(:send(1, _))
    expect plot.send(1, 0, 6) == :send(1, Run { first: 6, count: 1 })
    restart_under(later)
    expect plot.send(1, 6, 3) == :received and plot.is_delivered()
  })
}

// ## Data from an earlier version

// The server wrote this folder when it kept each waiting file in one row. `old_csv` is waiting for
// crew 7, whose `numbered_file(0)` has had slices 0 to 5 of its only block.
const old_data = embed "../test/old-data/"

const old_csv =
  Sample(7, Survey { name: "old.csv", contents: List.filled_by(30_000, i => u8.wrap(i / 7)) })

// The scene has to start the server.
fn with_data(folder: [(Str, [u8])], scene: fn()) {
  paths = folder.map(((name, _)) => "data/{name}")
  files = List.filled_by(paths.size, i => (paths[i][..], folder[i].1[..]))
  scenarios.run(main, autostart: false, settings: arguments, files: files, scene)
}

test "an earlier version's waiting file is delivered, and its half-heard block is finished" {
  with_data(old_data, () => {
    start([])
    expect old_csv.is_delivered()
    expect old_csv.ask() == :received

    half = Sample(7, numbered_file(0))
    expect half.ask() == :send(0, Run { first: 6, count: 1 })
    expect half.send(0, 6, 6) == :received
    expect half.is_delivered()
  })
}

test "whatever fails in the first start on an earlier version's data, its file is delivered" {
  with_data(old_data, () => {
    simulate(() => {
      start([])
      wait(1s)
    })

    power_loss()
    expect read_file_bytes(old_csv.path()) is none or old_csv.is_delivered()

    start([])
    expect old_csv.is_delivered()
  })
}

expect odd_csv.path() == "surveys/crew-7/odd.ebebb8fc281122df.csv"
expect two_csv.path() == "surveys/crew-7/two.68e5ab9878c064bb.csv"
expect ff_csv.path() == "surveys/crew-7/ff.e520bf7c36bedb33.csv"

// The first version (950ea1d) wrote this folder, with all of `padded_files` waiting.
const padded_data = embed "../test/padded-data/"

// This is the same folder after two starts of a later version (4480181), which delivered `ff_csv`.
const reopened_data = embed "../test/reopened-data/"

// The office collects the padded files, and neither a restart nor a radio brings one back.
fn expect_none_comes_back() {
  wait(1s)
  kill()
  for sample in padded_files { sample.collect() }

  start([])
  for sample in padded_files {
    expect sample.upload() == :received and not sample.is_delivered()
  }
}

test "the first version's waiting files are delivered once, however they were padded" {
  with_data(padded_data, () => {
    start([])
    for sample in padded_files { expect sample.is_delivered() }

    expect_none_comes_back()
  })
}

test "padded files that a later version left behind are delivered once" {
  with_data(reopened_data, () => {
    start([])
    expect odd_csv.is_delivered() and two_csv.is_delivered() and not ff_csv.is_delivered()
    expect_none_comes_back()
  })
}

// The tables in which the first version kept the files that it had acknowledged.
type FirstState {
  outbox: store.Table<UploadKey, Survey> = store.Table(),
  receipts: store.Table<UploadKey, FirstReceipt> = store.Table(),
}

data FirstReceipt { received_at: Moment }

FirstState is store.Tables

FirstState is saved_state.Stored {
  fn rules(_before: FirstState, _after: FirstState, edit _tx: saved_state.Tx) {}
}

const first_database = saved_state.Database<FirstState>.new()

fn acknowledge_as_first_version(files: [Sample]) -> u8 {
  with saved_state.Store = saved_state_disk.open_in(first_database, "data") {
    first_database.upkeep().run(() => {
      for sample in files {
        key = sample.transfer.key
        first_database.change(rules.no_caller(), (state, tx) => {
          state.outbox.put(key, sample.file)
          state.receipts.put(key, FirstReceipt { received_at: tx.now })
        })
      }
    })
  }

  0
}

// Old files are moved 64 blocks at a time, so these go past that.
type FewBlocks = Int where 0 <= it <= 130
type SpareBytes = Int where 0 <= it < 379
data Shape { full_blocks: FewBlocks, spare_bytes: SpareBytes, extra_blocks: FewBlocks, filler: u8 }
type Shapes = List<Shape> where it.size <= 3

fn Shape.sample(self, number: Int) -> Sample {
  name = numbered_file(number).name
  size = max(379 * (@full_blocks + 1) - survey.contents_offset(name) - @spare_bytes, 0)
  to_block_end = (-survey.contents_offset(name) - size).floor_mod(379)
  file = Survey { name, contents: random.new(number).bytes(size) }
  Sample.padded(file, List.filled(to_block_end + 379 * @extra_blocks, @filler))
}

test "any file that the first version could acknowledge is delivered as sent" (shapes: Shapes) {
  files = List.filled_by(shapes.size, number => shapes[number].sample(number))
  scenarios.run(
    main,
    autostart: false,
    settings: arguments,
    other_programs: _ => acknowledge_as_first_version(files),
    () => {
      expect main_host().run_command("", program: "first-version").exit_code == 0
      start([])
      for sample in files {
        expect sample.is_delivered() and sample.upload() == :received
      }
    },
  )
}

test "a new upload that's padded wrongly is refused" {
  with_server(() => {
    for sample in padded_files {
      expect sample.upload() == :refused(:bad_file)
      expect not sample.is_delivered()
    }
  })
}

// The server wrote this folder before bits had weights. `ridge` has had slices 0 to 11 of
// block 0, with every bit flipped.
const ungraded_data = embed "../test/ungraded-data/"

test "a bit that an earlier version saved weighs the same as a plain one" {
  with_data(ungraded_data, () => {
    start([])
    expect ridge.send(0, 0, 12) == :send(0, Run { first: 12, count: 1 })

    // The two packets have canceled out, and the first isn't weighed again as it's read back.
    lose_power_and_restart()
    expect ridge.send(0, 0, 12) == :send(1, Run { first: 0, count: 12 })
  })
}

test "a bit that an earlier version saved is outvoted by one of weight 5, and not by one of 3" {
  (weight, answer) = each(
    (5, Answer.send(1, Run { first: 0, count: 12 })),
    (3, Answer.send(0, Run { first: 12, count: 1 })),
  )
  with_data(ungraded_data, () => {
    start([])
    expect ridge.send_graded(0, 0, 12, _ => u8(weight)) == answer
  })
}

// ## The server against a plain model

// What a server would know of an upload if it kept every packet, and decoded from them afresh.
data Model { next_block: u16 = 0, packets: List<Parity> = [] }

fn Model.hear(edit self, parity: Parity) {
  if parity.block != @next_block { return }
  @packets.push(parity)
  var votes = Votes.new(383)
  for packet in @packets {
    heard = packet.slices
    if packet.block == @next_block { votes.add(heard.run, heard.form, heard.bits) }
  }

  if checksum.passes(viterbi.decode(votes)) { @next_block += 1 }
}

// Two of these share a crew, and two share a file.
table Sender | crew: CrewId | file_name: Str {
  first      | 7            | "plot.csv"
  same_crew  | 7            | "ridge.csv"
  same_file  | 8            | "plot.csv"
}

fn Sender.sample(self) -> Sample { Sample(@crew, Survey { ..plot.file, name: @file_name }) }

// A packet is graded if it has a heaviest weight.
data Packet { sender: Sender, is_last_block: Bool, run: Run, is_noisy: Bool, heaviest: Weight? }
type Step = offer(Sender) | send(Packet) | lose_power
type Steps = List<Step> where it.size <= 24

fn Packet.as_heard(self, edit rng: random.Rng) -> Parity {
  var parity = @sender.sample().transfer.parity(if @is_last_block { 1 } else { 0 }, @run)
    else panic("each file has two blocks")
  if @is_noisy {
    parity.slices.bits = forest.garble(parity.slices.bits, 0.06, edit rng)
  }

  if @heaviest is some(heaviest) {
    bits = weights.grade(parity.slices.bits, _ => u8(rng.between(0, heaviest)))
    parity.slices = Slices { run: @run, form: :graded, bits }
  }

  parity
}

fn Model.compare(edit self, sender: Sender, parity: Parity?) {
  answer = sender.sample().request(parity)
  if parity is some(heard) { @hear(heard) }
  if @next_block == 2 {
    expect answer == :received
  } else {
    expect answer is some(:send(number, _)) and number == @next_block
  }
}

test "uploads that are mixed with each other and with power failures agree with the model" (
  steps: Steps,
) {
  with_server(() => {
    var models = Sender.all.map(_ => Model {}), rng = random.new(1)
    for step in steps {
      match step {
        :offer(sender) => models[Int(sender)].compare(sender, none)
        :send(packet) =>
          models[Int(packet.sender)].compare(packet.sender, packet.as_heard(edit rng))
        :lose_power => lose_power_and_restart()
      }
    }

    // Whatever came before, every file can still be finished.
    for sender in Sender.all {
      expect sender.sample().is_delivered() == (models[Int(sender)].next_block == 2)
      expect sender.sample().upload() == :received
      expect sender.sample().is_delivered()
    }
  })
}
