// What the scenes share. A scene runs the real server on a simulated network, disk and clock.
import json
import server/saved_state
import server/saved_state_disk
import server/scenarios {
  becomes_true, kill, main_host, power_loss, read_file_bytes, start, udp_connect_to, write_bytes,
  write_file,
}
import /share/code { Run, SliceCount, SliceNumber }
import /share/survey { Survey }
import /share/transfer { Transfer }
import /share/weights { Weight }
import /share/wire { Answer, CrewId, Parity, Reply, Request }
import /src/main as server
import /src/state { database }

// ## The server

pub const arguments: [Str] = ["--listen", "127.0.0.1:8090", "--out", "surveys"]

pub fn with_server(scene: fn()) {
  scenarios.run(server.main, settings: arguments, other_programs: _ => print_row_counts(), scene)
}

pub fn lose_power_and_restart() {
  power_loss()
  start([])
}

// With none, the server isn't given the option.
pub fn restart_under(least_start: Int?) {
  option: List<Text> = if least_start is some(slices) { ["--least-start", "{slices}"] } else { [] }
  start(arguments.map(argument => "{argument}") + option)
}

pub data RowCounts { uploads: Int, outbox: Int }
RowCounts is json.Json

// Restarts the server, and counts the rows that it had saved.
pub fn saved_rows() -> RowCounts {
  kill()
  printed = main_host().run_command("", program: "count-rows").stdout
  start([])
  json.decode<RowCounts>(printed)
}

fn print_row_counts() -> u8 {
  with saved_state.Store = saved_state_disk.open_in(database, "data") {
    saved = database.state()
    Console.print(json.encode(RowCounts {
      uploads: saved.uploads.size(),
      outbox: saved.waiting.size(),
    }))
  }

  0
}

// ## Datagrams

// Sends a datagram from the named radio, and returns the one that comes back, if any.
pub fn exchange(radio: Str, datagram: [u8]) -> List<u8> {
  udp_connect_to(radio, 8090)
  write_bytes(radio, datagram, 1s).bytes()
}

pub fn answer_to(datagram: [u8]) -> Answer? { Reply.decode(exchange("gateway", datagram))?.answer }

pub fn graded(bits: [u8], weight: Weight = 7) -> List<u8> { weights.grade(bits, _ => weight) }

pub fn flipped(bits: [u8]) -> List<u8> { bits.map(byte => ~byte) }

// ## Files

// A file, and the blocks that one crew sends it in.
pub data Sample { file: Survey, transfer: Transfer }

pub fn Sample.new(crew: CrewId, file: Survey) -> Sample {
  Sample { file, transfer: Transfer(crew, file) }
}

// Crew 7 sends the file with this after its contents, in place of the proper zeros.
pub fn Sample.padded(file: Survey, padding: [u8]) -> Sample {
  end = survey.contents_offset(file.name) + file.contents.size
  Sample { file, transfer: Transfer.of_packed(7, concat([file.pack()[..end], padding])) }
}

pub fn text_file(name: survey.Name, text: Str) -> Survey {
  Survey { name, contents: copy text.bytes }
}

pub fn numbered_file(number: Int) -> Survey { text_file("plot-{number}.csv", "") }

pub const plot = Sample(7, text_file("plot.csv", "oak,41,18.5\n".repeat(40)))
pub const ridge = Sample(7, Survey { name: "ridge.csv", contents: List.filled(900, u8(1)) })
pub const long = Sample(7, Survey { name: "long.csv", contents: List.filled(7_400, u8(1)) })
expect [plot, ridge, long].map(sample => Int(sample.transfer.key.block_count)) == [2, 3, 20]

// These are padded wrongly: with a block too many, with two, and with bytes that aren't zeros.
pub const odd_csv = Sample.padded(text_file("odd.csv", "x".repeat(367)), [0; 379])
pub const two_csv = Sample.padded(text_file("two.csv", "abc"), [0; 364 + 2 * 379])
pub const ff_csv = Sample.padded(text_file("ff.csv", "abc"), [0xff; 365])
pub const padded_files = [odd_csv, two_csv, ff_csv]

// ## Sending a file. Each of these returns none if no reply came.

// Requests with different tags come from different ports, so they can be made at once.
pub fn Sample.request(self, parity: Parity?, tag: u16 = 1) -> Answer? {
  request = Request { tag, upload: @transfer.key, parity }
  reply = try Reply.decode(exchange("radio-{tag}", request.encode()))
  expect reply.tag == tag and reply.digest == request.upload.digest
  reply.answer
}

// Asks what to send.
pub fn Sample.ask(self) -> Answer? { @request(none) }

// Sends slices of that block, undamaged.
pub fn Sample.send(self, number: u16, first: SliceNumber, count: SliceCount) -> Answer? {
  @request(@transfer.parity(number, Run { first, count }), tag: u16(first))
}

// The same in a graded packet, whose header is clear.
pub fn Sample.send_graded(
  self,
  number: u16,
  first: SliceNumber,
  count: SliceCount,
  weight_of: fn(Size) -> Weight,
) -> Answer? {
  (header, parity) = @packet(number, first, count)
  answer_to(graded(header) + weights.grade(parity, weight_of))
}

// Sends whatever is asked for, undamaged, and returns the last answer.
pub fn Sample.upload(self) -> Answer? {
  tag = @transfer.key.crew
  var answer = @request(none, tag)
  while answer is some(:send(number, run)) { answer = @request(@transfer.parity(number, run), tag) }

  answer
}

// The header and the parity of a plain packet, for a test to alter.
pub fn Sample.packet(
  self,
  number: u16,
  first: SliceNumber,
  count: SliceCount,
) -> (List<u8>, List<u8>) {
  parity = @transfer.parity(number, Run { first, count })
  packet = Request { tag: 1, upload: @transfer.key, parity }.encode()
  (copy packet[..72], copy packet[72..])
}

// ## The office's folder

fn crew_folder(crew: CrewId) -> Text { "surveys/crew-{crew}" }

pub fn Sample.path(self) -> Text {
  key = @transfer.key
  "{crew_folder(key.crew)}/{@file.name.trim_suffix(".csv")}.{key.digest.hex(16)}.csv"
}

// Delivery follows the last reply, so this allows it a moment.
pub fn Sample.is_delivered(self) -> Bool {
  path = @path()
  becomes_true(1s, () => read_file_bytes(path) == @file.contents)
}

expect odd_csv.path() == "surveys/crew-7/odd.ebebb8fc281122df.csv"
expect two_csv.path() == "surveys/crew-7/two.68e5ab9878c064bb.csv"
expect ff_csv.path() == "surveys/crew-7/ff.e520bf7c36bedb33.csv"

// The office takes the delivered file out of its folder.
pub fn Sample.collect(self) { delete(@path()) }

pub fn block_folder(crew: CrewId) {
  write_file(crew_folder(crew), "This is in the way of the crew's folder.")
}

pub fn unblock_folder(crew: CrewId) { delete(crew_folder(crew)) }

fn delete(path: Str) {
  main_host().edit_disk(disk => { _ = disk.files.swap_remove(path) })
}
