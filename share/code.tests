test "each slice carries exactly one of a byte's coded bits" {
  slice = each(0..slice_count)
  expect slice_of.sum(row => row.count(number => number == slice)) == 1
}

test "a lone 1 is coded as the generators, which are 133, 171 and 165 in octal" {
  packet = encode([0x80], every_slice)
  patterns = slice_of.map(slices => {
    slices.map(slice => if bit_at(packet, 2 * slice) { "1" } else { "0" }).join("")
  })

  expect patterns == ["10110110", "11110010", "11101010"]
}

test "a run is a part of the whole code, and wraps around its end" (message: [u8; 7], run: Run) {
  whole = encode(message, every_slice)  // A slice of this message fills one byte.
  expect encode(message, run) == (whole + whole)[run.first..run.first + run.count]
}
