// These tests run the real radio against the real server, on a simulated network.
import tasks
import server/scenarios { CommandResult, becomes_true, kill, read_file_bytes, host, start, wait }
import /src/main as server

with scenarios

const trees = List.filled_by(150, i => "{i},spruce,{20 + i * 7 % 31}\n").join("")

fn with_server(scene: fn()) {
  scenarios.run(
    server.main,
    settings: ["--listen", "0.0.0.0:8090", "--out", "surveys"],
    other_programs: _ => main(),
    scene,
  )
}

fn upload(crew: Int, noise: F64, options: Str = "") -> CommandResult {
  arguments = "--to server:8090 --crew {crew} --noise {noise} --seed {crew} field/plot.csv"
  truck = host("truck-{crew}")
  truck.write_file("field/plot.csv", trees)
  truck.run_command("{arguments} {options}".trim(), program: "radio")
}

fn is_delivered(crew: Int) -> Bool {
  digest = survey.digest(Survey { name: "plot.csv", contents: copy trees.bytes }.pack())
  path = "surveys/crew-{crew}/plot.{digest.hex(16)}.csv"
  becomes_true(1s, () => read_file_bytes(path) == trees.bytes)
}

test "a file crosses a clear link, and isn't sent a second time" {
  with_server(() => {
    expect upload(7, 0.0).stdout
      == "plot.csv was received: 6 blocks in 7 packets and 69 slices, starting with 12 at first and 10 by the end\n"
    expect is_delivered(7)
    expect upload(7, 0.0).stdout == "plot.csv was received: the server already had it\n"
  })
}

test "crews in different forests upload at once" {
  with_server(() => {
    results = tasks.map_index(4, crew => upload(crew, 0.04 * F64(crew)))
    for crew, result in results { expect result.exit_code == 0 and is_delivered(crew) }
  })
}

test "crews with and without a grading gateway upload at once" {
  with_server(() => {
    results = tasks.map_index(6, crew => {
      upload(crew, 0.06 * F64(crew / 2), if crew % 2 == 0 { "--graded" } else { "" })
    })

    for crew, result in results { expect result.exit_code == 0 and is_delivered(crew) }
  })
}

test "a radio outwaits a server that's down for a while" {
  with_server(() => {
    (result, _) = tasks.all(
      () => upload(7, 0.12),
      () => {
        wait(3s)
        expect not is_delivered(7)
        kill()
        wait(10s)
        start([])
      },
    )
    expect result.exit_code == 0 and is_delivered(7)
  })
}

test "a radio gives up when nothing gets through" {
  with_server(() => {
    result = upload(7, 0.5)
    expect result.exit_code == 1 and result.stderr.contains("nothing is getting through")
  })
}

test "a file gets through fades, graded or not" {
  with_server(() => {
    expect upload(7, 0.01, each("--fades 0.5", "--fades 0.5 --graded")).exit_code == 0
    expect is_delivered(7)
  })
}

test "a radio gives up when all of its parity is lost, though the server keeps answering" {
  with_server(() => {
    result = upload(7, each(0.0, 0.1), each("--fades 1", "--fades 1 --graded"))
    expect result.exit_code == 1 and result.stderr.contains("nothing is getting through")
  })
}

test "a chance of fades that isn't from 0 to 1 is refused" {
  with_server(() => {
    expect upload(7, 0.0, each("--fades=-0.1", "--fades 1.1")).exit_code == 2
  })
}
