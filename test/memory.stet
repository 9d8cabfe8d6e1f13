// Runs the built server with less memory than its unfinished uploads take. They all have to finish.
// By default, every place is taken by a block that has failed. slow/memory.sh has larger loads.
// Half of the crews send graded packets.
import cli
import error
import exec
import net
import random
import settings
import tasks
import /share/block
import /share/code { Run }
import /share/survey { Survey }
import /share/transfer { Transfer }
import /share/weights { Form }
import /share/wire { BlockCount, Request }
import /src/radio/channel { Channel }
import /src/radio/link { Link }

const crew_count = 20

// These hold fewer bits than a block has, so they can't decode.
const too_little = Run { first: 0, count: 6 }

data Load is cli.Cli {
  files: Size = 100,       // how many files each crew sends
  blocks: BlockCount = 1,  // how many blocks each file has
}

// Finishes no file until all of them have reached their last block.
fn Load.fill_and_finish(self, port: net.Port) {
  last = @blocks - 1
  @each_transfer(port, (radio, sent) => {
    for number in 0..last { send(edit radio, sent, number, code.every_slice) }

    send(edit radio, sent, last, too_little)
  })

  @each_transfer(port, (radio, sent) => { _ = radio.upload(sent) })
}

fn Load.each_transfer(
  self,
  port: net.Port,
  work: concurrent fn(edit Link, Transfer) fails error.Error,
) {
  _ = tasks.map_index(crew_count, crew => {
    :ok(socket) = Udp.connect("127.0.0.1", port) else panic("the server can't be reached")
    form: Form = if crew % 2 == 0 { :plain } else { :graded }
    channel = Channel { noise: 0.0, rng: random.new(crew), form }
    var radio = Link { socket, wait: 20s, channel }
    contents = radio.channel.rng.bytes((Int(@blocks) - 1) * block.payload_size)
    for number in 0..@files {
      file = Survey { name: "plot-{number}.csv", contents: copy contents }
      work(edit radio, Transfer(u16(crew), file))
    }
  })
}

fn send(edit radio: Link, sent: Transfer, number: u16, run: Run) {
  request = Request { tag: number, upload: sent.key, parity: sent.parity(number, run) }
  if radio.exchange(request) is not some(:send(_, _)) { panic("the server has stopped answering") }
}

fn main() {
  program = Env.get("PROGRAM") else panic("PROGRAM isn't set")
  port = settings.port("PORT") else panic("PORT isn't set")
  command = exec.any_program(program, ["--listen", "127.0.0.1:{port}", "--out", "surveys"])
  memory_limit = exec.EnvVar { name: "STET_MEMORY", value: "64M" }
  start = exec.Start { settings: [memory_limit], output: :pipe, error: :inherit }
  :started(server) = exec.start(command, start) else panic("the server didn't start")
  if Exec.stream(server, :output)?.next() is none { panic("the server didn't start") }

  cli.read<Load>("memory").fill_and_finish(port)

  if exec.stop(server, :term, 20s) is not :exited(0) { panic("the server didn't stop cleanly") }
}
