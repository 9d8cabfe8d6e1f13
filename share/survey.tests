test "a file fills whole blocks, and unpacks as it was" (contents: List<u8>, blocks: Bool) {
  name = each("a", "plot 12.csv", "mänty.csv", "n".repeat(max_name_size))
  survey = Survey {
    name,
    contents: if blocks { contents + List.filled(373, u8(0)) } else { contents },
  }

  expect survey.pack().size % block.payload_size == 0
  expect Survey.unpack(survey.pack()) == survey
}

fn padded(fields: [u8]) -> List<u8> { concat([fields, List.filled(379 - fields.size, u8(0))]) }

test "a name that could do harm is refused" {
  name = each("", "..", ".profile", "../x", "/etc/x", "a\\b", "a\nb", "a\0", "n".repeat(129))
  expect Survey.unpack(padded(concat([[u8(name.size)], name, [0, 0, 0, 0]]))) is none
}

test "only zeros may follow the contents, and only to the end of their block" {
  packed = padded([1, 'a', 0, 0, 0, 1, 'x'])
  expect Survey.unpack(packed) == Survey { name: "a", contents: ['x'] }
  expect Survey.unpack(padded([1, 'a', 0, 0, 0, 1, 'x', 'y'])) is none
  expect Survey.unpack(packed + padded([])) is none
  expect Survey.unpack(packed[..each(7, 378)]) is none
}

expect Survey.unpack([1, 'a', 0, 0, 0, 2, 'x']) is none
expect Survey.unpack(padded([1, 0xff, 0, 0, 0, 0])) is none
expect Survey.unpack([]) is none

// The SHA-256 of "abc" begins this way.
expect digest("abc") == 0xba78_16bf_8f01_cfea
