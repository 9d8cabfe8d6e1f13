// Runs the built server with less memory than its unfinished uploads take. They all have to finish.
import exec
import net
import settings
import tasks
import /share/code { Run }
import /share/survey { Survey }
import /share/transfer { Transfer }
import /share/wire { Answer, Reply, Request }

const crew_count = 20

// The first is too little to decode, and the second is enough only together with it.
const too_little = Run { first: 0, count: 6 }
const the_rest = Run { first: 6, count: 3 }

fn send(socket: net.Socket, sent: Transfer, number: u16, run: Run) -> Answer {
  request = Request { tag: 0, upload: sent.key, parity: sent.parity(number, run) }
  _ = Udp.write(socket, request.encode())

  var bytes = List<u8>()
  _ = tasks.limit_waits(20s, () => Udp.receive(socket, edit bytes, wire.max_request_size))
  Reply.decode(bytes)?.answer else panic("the server has stopped answering")
}

// Sends this many files from each crew, and finishes none until all have begun.
fn fill_and_finish(port: net.Port, files: Size) {
  each_transfer(port, files, (socket, sent) => {
    if send(socket, sent, 0, too_little) is not :send(0, _) { panic("an upload didn't begin") }
  })

  each_transfer(port, files, (socket, sent) => {
    if send(socket, sent, 0, the_rest) is not :received { panic("a file wasn't received") }
  })
}

fn each_transfer(port: net.Port, files: Size, work: concurrent fn(net.Socket, Transfer)) {
  _ = tasks.map_index(crew_count, crew => {
    :ok(socket) = Udp.connect("127.0.0.1", port) else panic("the server can't be reached")
    for number in 0..files {
      work(socket, Transfer(u16(crew), Survey { name: "plot-{number}.csv", contents: [] }))
    }
  })
}

fn main() {
  program = Env.get("PROGRAM") else panic("PROGRAM isn't set")
  port = settings.port("PORT") else panic("PORT isn't set")
  command = exec.any_program(program, ["--listen", "127.0.0.1:{port}", "--out", "surveys"])
  memory_limit = exec.EnvVar { name: "STET_MEMORY", value: "64M" }
  start = exec.Start { settings: [memory_limit], output: :pipe, error: :inherit }
  :started(server) = exec.start(command, start) else panic("the server didn't start")
  if Exec.stream(server, :output)?.next() is none { panic("the server didn't start") }

  fill_and_finish(port, files: 100)

  if exec.stop(server, :term, 20s) is not :exited(0) { panic("the server didn't stop cleanly") }
}
