fn measure(word: Str) -> Measure { read_measure(word) else panic("that isn't a number") }

fn frame(west: Str, cell_size: Str) -> Frame {
  Frame {
    columns: 1000,
    rows: 1000,
    west: measure(west),
    south: measure("14"),
    cell_size: measure(cell_size),
  }
}

test "numbers are read exactly, in each way that they're written" {
  for (word, expected) in [
    ("120", "120"),
    ("+120.50", "120.5"),
    ("-0.25", "-0.25"),
    ("0e999999999", "0"),
    ("1.5E3", "1500"),
    ("8.3333333333333e-004", "0.00083333333333333"),
    ("999999999.1234567890123456789099", "999999999.1234567890123456789"),
    ("-7e-30", "0"),
    ("-.5", "-0.5"),
    ("+1.e-3", "0.001"),
    ("0e9223372036854775000", "0"),
    ("0.000000000000000000000000000000000000000012e42", "12"),
  ] {
    expect measure_text(measure(word)) == expected
  }
}

// The claim only says that a number isn't misread, so this says that it isn't refused.
test "a number is accepted wherever its exponent puts the point" (whole: u16, fraction: u32) {
  sign = each("", "-")
  digits = "{whole}{fraction}"
  for point in 0..=digits.size {
    word = "{sign}{digits[..point]}.{digits[point..]}e{"{whole}".size - point}"
    expect measure(word) == measure("{sign}{whole}.{fraction}")
  }
}

test "a word isn't a measure unless it's a decimal number below a billion" {
  expect read_measure(each("", "east", "nan", "inf", "1e9", "1,5", "1.2.3", "0x10")) is none
}

test "no word makes the reader panic" (word: Text) { _ = read_measure(word) }

test measure_text {
  0                                 => "0"
  -1                                => "-0.0000000000000000000001"
  1_200_000_000_000_000_000_000_000 => "120"
  -105_000_000_000_000_000_000_000  => "-10.5"
}

test "a point is located without rounding" {
  expect frame("120", "0.008333333333").locate(Point { x: 26, y: -1 })
    == ("120.00866666666632", "13.99966666666668")
}

test "the furthest point on the coarsest grid can be located" {
  expect frame("999999999", "999999999").locate(Point { x: 250_000_000, y: -250_000_000 })
    == ("10000000989999999", "-9999999989999986")
}

test "frames match if they differ only by rounding" {
  exact = frame("120", "0.0083333333333333")
  expect exact.check_has_cells_of(frame("120.000000001", "0.008333333333"))
  expect not exact.check_has_cells_of(frame("120.004", "0.0083333333333333"))
  expect not exact.check_has_cells_of(frame("120", "0.00833"))
  expect not exact.check_has_cells_of(Frame { ..exact, south: measure("14.004") })
  expect not exact.check_has_cells_of(Frame { ..exact, rows: 999 })
}
