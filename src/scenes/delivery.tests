// How finished files reach the crews' folders.
import tasks
import server/scenarios { checkpoint, power_loss, read_file_bytes, set_disk_fault, start, wait }
import /share/code
import /share/survey { Survey }
import /share/wire { CrewId }
import ./helpers {
  Sample, block_folder, numbered_file, plot, saved_rows, text_file, unblock_folder, with_server,
}

with scenarios

// ## Each file once

test "each version of a file is delivered to its crew's folder" {
  with_server(() => {
    emptied = Sample(7, text_file(plot.file.name, ""))
    expect plot.upload() == :received and emptied.upload() == :received
    expect plot.is_delivered() and emptied.is_delivered()
    expect not Sample(8, plot.file).is_delivered() and saved_rows().outbox == 0
  })
}

test "a last block that arrives several times at once is acknowledged each time, and delivered once" {
  with_server(() => {
    expect plot.send(0, 0, 9) is some(:send(1, _))
    parity = plot.transfer.parity(1, code.every_slice)
    answers = simulate(only: [], () => tasks.map_index(3, i => plot.request(parity, tag: u16(i))))
    expect answers.all(answer => answer == :received) and plot.is_delivered()

    // Someone collects the file, and a restart and another copy don't bring it back.
    wait(1s)
    power_loss()
    plot.collect()
    start([])
    expect plot.send(1, 0, 24) == :received
    expect not plot.is_delivered() and saved_rows().uploads == 0
  })
}

test "a file that the office deleted comes back only if the crew renames it" {
  with_server(() => {
    expect plot.upload() == :received and plot.is_delivered()
    plot.collect()
    expect plot.upload() == :received and not plot.is_delivered()

    renamed = Sample(7, Survey { ..plot.file, name: "plot-again.csv" })
    expect renamed.upload() == :received and renamed.is_delivered()
  })
}

// ## A folder that can't be written

test "a file that can't be delivered waits, and doesn't hold up the others" {
  with_server(() => {
    block_folder(7)
    since = checkpoint()
    expect plot.upload() == :received and Sample(8, plot.file).upload() == :received
    expect Sample(8, plot.file).is_delivered()
      and since.was_logged("couldn't deliver a file from crew 7")

    unblock_folder(7)
    wait(1m)
    expect plot.is_delivered()
  })
}

fn failed_deliveries(since: scenarios.Checkpoint, crew: CrewId) -> Int {
  since.log_lines().count(line => line.contains("couldn't deliver a file from crew {crew}:"))
}

test "a file that arrives doesn't have every waiting file tried again" {
  with_server(() => {
    block_folder(7)
    since = checkpoint()
    for number in 0..10 {
      expect Sample(7, numbered_file(number)).upload() == :received
    }

    expect failed_deliveries(since, 7) == 10
  })
}

type Pause = Int where 0 <= it <= 90
data Arrival { is_blocked: Bool, seconds_to_next: Pause }
type Arrivals = List<Arrival> where it.size <= 8

test "whatever else arrives, a file is tried at once, and then once a minute" (arrivals: Arrivals) {
  with_server(() => {
    var blocked = List<(CrewId, scenarios.Checkpoint)>()
    for number, arrival in arrivals {
      crew = u16(number)
      if arrival.is_blocked {
        block_folder(crew)
        blocked.push((crew, checkpoint()))
      }

      expect Sample(crew, numbered_file(number)).upload() == :received
      expect arrival.is_blocked or Sample(crew, numbered_file(number)).is_delivered()
      wait(1s * arrival.seconds_to_next)
    }

    // A file takes under a second to send, and its first retry may come at any time after that.
    wait(1s)
    for (crew, since) in blocked {
      elapsed = checkpoint().at - since.at
      retries = failed_deliveries(since, crew) - 1
      expect (elapsed - 1_000) / 60_000 <= retries <= elapsed.ceil_div(60_000)
    }
  })
}

// ## Crashes and disk faults

test "the server outlasts a bad disk, and then delivers every file that was waiting" {
  with_server(() => {
    since = checkpoint()
    block_folder(7)
    for number in 0..2 {
      expect Sample(7, numbered_file(number)).upload() == :received
    }

    unblock_folder(7)
    set_disk_fault(each(:error, :full, :slow(200s)))
    expect Sample(8, plot.file).upload() is none
    wait(3m)
    set_disk_fault(:ok)
    wait(5m)

    expect since.exit_codes() == [] and Sample(8, plot.file).upload() == :received
    expect Sample(7, numbered_file(0)).is_delivered() and Sample(7, numbered_file(1)).is_delivered()
    expect Sample(8, plot.file).is_delivered()
  })
}

test "whatever fails, a file that was acknowledged is delivered, and no part of one is" {
  with_server(() => {
    expect plot.send(0, 0, 9) is some(:send(1, _))
    answer = simulate(() => plot.send(1, 0, 9))
    power_loss()
    expect read_file_bytes(plot.path()) is none or plot.is_delivered()

    start([])
    if answer != :received { expect plot.upload() == :received }
    expect plot.is_delivered()
  })
}
