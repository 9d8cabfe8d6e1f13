// These tests run the real radio against the real server, on a simulated network.
import net
import tasks
import server/scenarios {
  CommandResult, becomes_true, checkpoint, kill, read_file_bytes, host, start, wait,
}
import /share/wire { Request }
import /src/main as server
import /src/scenes/helpers { Sample, numbered_file, text_file }

with scenarios

const plot =
  text_file("plot.csv", List.filled_by(150, i => "{i},spruce,{20 + i * 7 % 31}\n").join(""))

fn with_server(scene: fn()) {
  scenarios.run(
    server.main,
    settings: ["--listen", "0.0.0.0:8090", "--out", "surveys"],
    other_programs: name => if name == "relay" { run_relay() } else { main() },
    scene,
  )
}

// Runs the radio in the crew's truck, on a file with that path and those contents.
fn run_radio(crew: Int, options: Str, path: Str, contents: [u8]) -> CommandResult {
  truck = host("truck-{crew}")
  truck.write_file(path, contents)
  truck.run_command("--crew {crew} {options} {path}", program: "radio")
}

fn upload(crew: Int, noise: F64, options: Str = "") -> CommandResult {
  all_options = "--to server:8090 --noise {noise} --seed {crew} {options}"
  run_radio(crew, all_options.trim(), "field/plot.csv", plot.contents)
}

test "a file crosses a clear link, and isn't sent a second time" {
  with_server(() => {
    expect upload(7, 0.0).stdout
      == "plot.csv was received: 6 blocks in 7 packets and 69 slices, starting with 12 at first and 10 by the end\n"
    expect Sample(7, plot).is_delivered()
    expect upload(7, 0.0).stdout == "plot.csv was received: the server already had it\n"
  })
}

test "crews in different forests upload at once" {
  with_server(() => {
    results = tasks.map_index(4, crew => upload(crew, 0.04 * F64(crew)))
    for crew, result in results {
      expect result.exit_code == 0 and Sample(u16(crew), plot).is_delivered()
    }
  })
}

test "crews with and without a grading gateway upload at once" {
  with_server(() => {
    results = tasks.map_index(6, crew => {
      upload(crew, 0.06 * F64(crew / 2), if crew % 2 == 0 { "--graded" } else { "" })
    })

    for crew, result in results {
      expect result.exit_code == 0 and Sample(u16(crew), plot).is_delivered()
    }
  })
}

test "a radio outwaits a server that's down for a while" {
  with_server(() => {
    (result, _) = tasks.all(
      () => upload(7, 0.12),
      () => {
        wait(3s)
        expect not Sample(7, plot).is_delivered()
        kill()
        wait(10s)
        start([])
      },
    )
    expect result.exit_code == 0 and Sample(7, plot).is_delivered()
  })
}

test "a radio gives up when nothing gets through" {
  with_server(() => {
    result = upload(7, 0.5)
    expect result.exit_code == 1 and result.stderr.contains("nothing is getting through")
  })
}

test "a file gets through fades, graded or not" {
  with_server(() => {
    expect upload(7, 0.01, each("--fades 0.5", "--fades 0.5 --graded")).exit_code == 0
    expect Sample(7, plot).is_delivered()
  })
}

test "a radio gives up when all of its parity is lost, though the server keeps answering" {
  with_server(() => {
    result = upload(7, each(0.0, 0.1), each("--fades 1", "--fades 1 --graded"))
    expect result.exit_code == 1 and result.stderr.contains("nothing is getting through")
  })
}

test "a chance of fades that isn't from 0 to 1 is refused" {
  with_server(() => {
    expect upload(7, 0.0, each("--fades=-0.1", "--fades 1.1")).exit_code == 2
  })
}

test "a radio won't send a file that's too large, or whose name isn't allowed" {
  (name, size, reason) =
    each(("big.csv", 4_194_305, "too large"), (".hidden", 400, "that name isn't allowed"))
  with_server(() => {
    result = run_radio(7, "--to server:8090", name, List.filled(size, u8(0)))
    expect result.exit_code == 1 and result.stderr.contains(reason)
  })
}

test "a radio says when its crew has too many unfinished uploads, and another crew's gets through" {
  counted = List.filled_by(10_000, i => "{i + 1}\n").join("")
  with_server(() => {
    for number in 0..100 {
      expect Sample(9, numbered_file(number)).send(0, 0, 1) is some(:send(0, _))
    }

    refused = run_radio(9, "--to server:8090", "plot.csv", counted)
    expect refused.exit_code == 1
    expect refused.stderr.contains("too many uploads are unfinished, so try again later")
    expect run_radio(10, "--to server:8090", "plot.csv", counted).stdout
      == "plot.csv was received: 130 blocks in 131 packets and 1185 slices, starting with 12 at first and 9 by the end\n"
  })
}

// ## Radios that hear each other's replies

// relay RADIOS
//
// Passes requests on to the server, and every reply to every radio. It waits until that many radios
// have begun, and takes the lowest crew first. It prints each request's tag.
fn run_relay() -> u8 {
  radio_count = Env.args()[0].to_int() else panic("the relay is given a number")
  air = net.listen_udp("0.0.0.0", 8091)
  :ok(wire_to_server) = Udp.connect("server", 8090) else panic("the server can't be reached")
  var radios = List<net.Peer>(), held = List<Request>()
  loop {
    var heard = List<u8>()
    :ok(_, radio) = Udp.receive(air, edit heard, wire.max_request_size) else return 0
    radios.push_unique(radio)
    held.push(Request.decode(heard) else panic("the air is clear"))
    if radios.size < radio_count { continue }

    for request in held.sorted_by(request => request.upload.crew) {
      Console.print(request.tag.hex(4))
      _ = Udp.write(wire_to_server, request.encode())
      var reply = List<u8>()
      _ = Udp.receive(wire_to_server, edit reply, wire.max_request_size)
      for listener in radios { _ = Udp.reply(air, listener, reply) }
    }

    held.clear()
  }
}

data Relayed { results: List<CommandResult>, tags: List<Text> }

// The crews all send that file at once, through one relay.
fn upload_together(crews: [CrewId], file: Survey) -> Relayed {
  since = checkpoint()
  relay = host("relay").start_command("{crews.size}", program: "relay")
  wait(1s)
  results = tasks.map(crews, crew => run_radio(crew, "--to relay:8091", file.name, file.contents))
  relay.signal(:term)
  _ = relay.wait_for_exit(1s)
  Relayed { results, tags: since.output(on: host("relay")).lines().map(line => "{line}") }
}

const no_trees = text_file("report.csv", "no trees\n")

test "a radio isn't misled by the reply to another crew that has sent the same file" {
  with_server(() => {
    expect upload_together([31], no_trees).results[0].exit_code == 0

    expect upload_together([31, 32], no_trees).results.map(result => result.stdout) == [
      "report.csv was received: the server already had it\n",
      "report.csv was received: 1 block in 2 packets and 12 slices, starting with 12 at first and 12 by the end\n",
    ]
    expect becomes_true(1s, () => {
      read_file_bytes("surveys/crew-32/report.1a161e30246953e5.csv") == no_trees.contents
    })
  })
}

test "a radio's first tag is its crew's number modulo 256, and then 0" {
  (crew, tag) = each((31, "1f00"), (287, "1f00"), (32, "2000"))
  with_server(() => { expect upload_together([u16(crew)], no_trees).tags[0] == tag })
}

test "a tag's count begins again after 255, and leaves the crew's byte alone" {
  file = Survey { name: "long.csv", contents: List.filled(300 * 379 - 13, u8(1)) }
  with_server(() => {
    relayed = upload_together([255], file)
    expect relayed.tags.size == 301
    expect [0, 1, 255, 256].map(at => relayed.tags[at]) == ["ff00", "ff01", "ffff", "ff00"]
    expect relayed.results[0].exit_code == 0 and Sample(255, file).is_delivered()
  })
}
