// Which files the server takes, and which it refuses.
import server/scenarios { wait }
import /share/survey
import ./helpers { Sample, padded_files, saved_rows, text_file, with_server }

with scenarios

// A name that was acknowledged but couldn't be written would stay in the outbox for good.
fn expect_delivery(name: survey.Name) {
  with_server(() => {
    expect Sample(7, text_file(name, "")).upload() == :received
    wait(1s)
    expect saved_rows().outbox == 0
  })
}

test "a file with an awkward name is delivered" {
  expect_delivery(
    each("-", " ", "~", "a.", "a..", "a..b", "c:", "CON", "*?", "%2f", "ä".repeat(64))
  )
}

test "a file with any name that's allowed is delivered" (name: survey.Name) {
  expect_delivery(name)
}

test "a new upload that's padded wrongly is refused" {
  with_server(() => {
    for sample in padded_files {
      expect sample.upload() == :refused(:bad_file)
      expect not sample.is_delivered()
    }
  })
}
