test "sizes are in powers of 1,024" {
  expect WrittenSize.read("4096") == WrittenSize { bytes: 4096 }
  expect WrittenSize.read("1.5M") == WrittenSize { bytes: 1_572_864 }
  expect WrittenSize.read(each("", "-1", "big", "2000P")) is none
}

test "a span is a whole number and a unit" {
  expect WrittenSpan.read("90s") == WrittenSpan { seconds: 90 }
  expect WrittenSpan.read("2y") == WrittenSpan { seconds: 63_072_000 }
  expect WrittenSpan.read(each("", "5", "y", "-1d", "1.5h", "999999999999999999y")) is none
}

test "a span reads back from its text" (span: WrittenSpan) {
  expect WrittenSpan.read("{span}") == span
}

test format_age {
  0                             => "0y000d00:00:00"
  (2 * 365 + 41) * 86400 + 3909 => "2y041d01:05:09"
}
