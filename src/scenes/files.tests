// Which files the server takes, and which it refuses.
import server/scenarios { checkpoint, wait }
import /share/code { Run }
import /share/survey
import /share/transfer { Transfer }
import ./helpers { Sample, padded_files, saved_rows, text_file, with_server }

with scenarios

// A name that was acknowledged but couldn't be written would stay in the outbox for good.
fn expect_delivery(name: survey.Name) {
  with_server(() => {
    expect Sample(7, text_file(name, "")).upload() == :received
    wait(1s)
    expect saved_rows().outbox == 0
  })
}

test "a file with an awkward name is delivered" {
  expect_delivery(
    each("-", " ", "~", "a.", "a..", "a..b", "c:", "CON", "*?", "%2f", "ä".repeat(64))
  )
}

test "a file with any name that's allowed is delivered" (name: survey.Name) {
  expect_delivery(name)
}

test "a name may have the characters on either side of U+10FE80 to U+10FEFF" {
  sample = Sample(7, text_file(each("a\u{10FE7F}.csv", "a\u{10FF00}.csv"), "hi"))
  with_server(() => {
    expect sample.upload() == :received and sample.is_delivered()
  })
}

// No Survey can have a name that isn't allowed, so this writes it over another in the packed file.
fn misnamed(name: Str, contents: Str) -> Sample {
  file = text_file("a".repeat(name.size), contents)
  var packed = file.pack()
  for i, byte in name.bytes { packed[1 + i] = byte }

  Sample { file, transfer: Transfer.of_packed(7, packed) }
}

test "a name with a character that could upset a terminal is refused" {
  character =
    each("\u{7F}", "\u{85}", "\u{2028}", "\u{2029}", "\u{202E}", "\u{10FE80}", "\u{10FEFF}")
  with_server(() => {
    expect misnamed("a{character}.csv", "hi").upload() == :refused(:bad_file)
  })
}

test "a refusal isn't remembered, so a radio that asks again sends the file from its start" {
  hidden = misnamed(".hidden", "\0".repeat(400))
  with_server(() => {
    since = checkpoint()
    for _ in 0..2 {
      expect hidden.ask() == :send(0, Run { first: 0, count: 12 })
      expect hidden.send(0, 0, 12) == :send(1, Run { first: 0, count: 12 })
      expect hidden.send(1, 0, 12) == :refused(:bad_file)
    }

    wait(1s)
    expect not since.was_logged("deliver") and saved_rows().outbox == 0
  })
}

test "a new upload that's padded wrongly is refused" {
  with_server(() => {
    for sample in padded_files {
      expect sample.upload() == :refused(:bad_file)
      expect not sample.is_delivered()
    }
  })
}
