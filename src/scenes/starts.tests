// How a crew's start is learned.
import server/scenarios { kill, start }
import /share/code { Run }
import ./helpers { Sample, long, lose_power_and_restart, plot, restart_under, ridge, with_server }

with scenarios

// ## What a block took

test "a crew's start outlasts a restart" {
  with_server(() => {
    expect plot.send(0, 0, 6) is some(:send(0, _))
    expect plot.send(0, 6, 14) == :send(1, Run { first: 0, count: 16 })
    lose_power_and_restart()
    expect plot.ask() == :send(1, Run { first: 0, count: 16 })
  })
}

test "a block that decodes at once from slices out of turn doesn't lower the start" {
  (first, count) = each((1, 24), (12, 12))
  with_server(() => {
    expect ridge.send(0, first, count) == :send(1, Run { first: 0, count: 12 })
  })
}

test "slices that came out of turn count toward what a block took, even after a restart" {
  (early, asked, late) = each(((18, 6), 0, (0, 18)), ((0, 6), 6, (7, 17)))
  restarts = each(false, true)
  with_server(() => {
    expect ridge.send(0, early.0, early.1) == :send(0, Run { first: asked, count: 1 })
    if restarts {
      kill()
      start([])
    }

    expect ridge.send(0, late.0, late.1) == :send(1, Run { first: 0, count: 18 })

    // Slices out of turn don't lower a start that was learned, either.
    expect ridge.send(1, 1, 24) == :send(2, Run { first: 0, count: 18 })
  })
}

test "slices that arrive twice count once toward what a block took" {
  with_server(() => {
    for _ in 0..2 {
      expect ridge.send(0, 0, 6) == :send(0, Run { first: 6, count: 1 })
    }

    expect ridge.send(0, 6, 8) == :send(1, Run { first: 0, count: 13 })
  })
}

test "a faded packet that decodes at the first try counts toward what its block took" {
  with_server(() => {
    expect ridge.send_graded(0, 0, 24, bit => if bit == 0 { 0 } else { 1 })
      == :send(1, Run { first: 0, count: 12 })
  })
}

// ## A least start

// Asks what to send, and sends those blocks as asked. Returns how many slices each was asked for.
fn starts_of(first: u16, last: u16) -> List<Int> {
  var answer = long.ask(), starts = List<Int>()
  for number in first..=last {
    some(:send(_, run)) = answer else panic("block {number} wasn't asked for")
    expect answer == :send(number, Run { first: 0, count: run.count })
    starts.push(run.count)
    answer = long.send(number, 0, run.count)
  }

  starts
}

test "a new crew starts with 12 slices or the least start, whichever is more" {
  (least_start, count) =
    each((some(16), 16), (some(24), 24), (some(10), 12), (some(9), 12), (none, 12))
  with_server(() => {
    restart_under(least_start)
    expect long.ask() == :send(0, Run { first: 0, count })
  })
}

test "a start stops coming down at the least start" {
  (least_start, last) = each((some(10), 10), (none, 9))
  with_server(() => {
    restart_under(least_start)
    expect starts_of(0, 7) == [12, 12, 12, 12, 11, 10, last, last]
  })
}

test "when the least start is dropped, a start comes down from where it is" {
  with_server(() => {
    restart_under(16)
    expect starts_of(0, 5) == [16, 16, 16, 16, 16, 16]
    restart_under(none)
    expect starts_of(6, 8) == [16, 15, 14]
  })
}

test "a first try brings a start below the least start, but a failure is learned from there" {
  with_server(() => {
    restart_under(16)
    expect long.send(0, 0, 12) == :send(1, Run { first: 0, count: 12 })
    expect long.send(1, 0, 6) == :send(1, Run { first: 6, count: 1 })
    expect long.send(1, 6, 14) == :send(2, Run { first: 0, count: 18 })
  })
}

test "a first try with fewer than 9 slices leaves a start of 9" {
  with_server(() => {
    restart_under(16)
    expect long.send(0, 0, 8) == :send(1, Run { first: 0, count: 9 })
  })
}

test "a crew that was asked just before the least start was set isn't then asked for more" {
  with_server(() => {
    expect long.ask() == :send(0, Run { first: 0, count: 12 })
    restart_under(18)
    for number in 0..u16(6) {
      expect long.send(number, 0, 12) == :send(number + 1, Run { first: 0, count: 12 })
    }

    expect long.send(6, 0, 6) == :send(6, Run { first: 6, count: 1 })
    expect long.send(6, 6, 14) == :send(7, Run { first: 0, count: 19 })
  })
}

test "a least start that's raised between a request and its packet lifts only other crews" {
  with_server(() => {
    restart_under(16)
    expect long.ask() == :send(0, Run { first: 0, count: 16 })
    restart_under(24)
    expect long.send(0, 0, 16) == :send(1, Run { first: 0, count: 16 })

    other = Sample(8, plot.file)
    expect other.ask() == :send(0, Run { first: 0, count: 24 })
    expect other.send(0, 0, 24) == :send(1, Run { first: 0, count: 24 })
  })
}

test "a known crew goes up to the least start, and keeps that only once a block is accepted" {
  with_server(() => {
    expect long.send(0, 0, 6) is some(:send(0, _))
    expect long.send(0, 6, 8) == :send(1, Run { first: 0, count: 13 })
    restart_under(16)
    expect long.ask() == :send(1, Run { first: 0, count: 16 })
    restart_under(none)
    expect long.ask() == :send(1, Run { first: 0, count: 13 })

    restart_under(16)
    expect long.send(1, 0, 16) == :send(2, Run { first: 0, count: 16 })
    restart_under(none)
    expect long.ask() == :send(2, Run { first: 0, count: 16 })
  })
}

test "a crew whose blocks decode at once isn't lifted to the least start until one fails" {
  (blocks, count) = each((1, 12), (4, 11), (7, 9))
  (more, learned) = each((6, 16), (14, 18))
  next = u16(blocks)
  with_server(() => {
    _ = starts_of(0, next - 1)
    restart_under(16)

    // Nor does it come down any further.
    expect starts_of(next, next + 4) == List.filled(5, count)

    expect long.send(next + 5, 0, 6) == :send(next + 5, Run { first: 6, count: 1 })
    expect long.send(next + 5, 6, more) == :send(next + 6, Run { first: 0, count: learned })
  })
}

test "after a fade, the rest of the least start is asked for" {
  with_server(() => {
    restart_under(16)
    expect long.send_graded(0, 0, 16, _ => 0) == :send(0, Run { first: 16, count: 7 })
    expect long.send(0, 16, 7) == :send(0, Run { first: 23, count: 7 })
  })
}

test "a block that fades goes by the least start, even if those before it decoded at once" {
  with_server(() => {
    expect starts_of(0, 0) == [12]
    restart_under(16)
    expect long.send_graded(1, 0, 12, _ => 0) == :send(1, Run { first: 12, count: 7 })
    expect long.send(1, 12, 7) == :send(1, Run { first: 19, count: 7 })

    // No block was accepted under the option, so it has left nothing behind.
    restart_under(none)
    expect long.ask() == :send(1, Run { first: 19, count: 5 })
  })
}
