import ./line_rules { read_fields }

fn digits(number: u64, count: Int) -> Text { number.zero_pad(20).last_bytes(count) }

test "simple times are read as any others are" (numbers: [u64; 4], sizes: [u8; 4]) {
  start = "{digits(numbers[0], sizes[0] % 10)}.{digits(numbers[1], sizes[1] % 5)}"
  end = "{digits(numbers[2], sizes[2] % 10)}.{digits(numbers[3], sizes[3] % 5)}"
  line = "\n{start} {end}\tword\n".pad_end(2 * window_size)
  if read_simple(line, 1) is some(fields) { expect fields == read_fields(line, 1) }
}

test "the longest simple times" {
  line = "99999999.999 12345678.9 a".pad_end(window_size)
  expect read_simple(line, 0) == Fields { start: 99_999_999_999, end: 12_345_678_900, rest: 24 }
}

test "whatever one byte of a simple line becomes, it's read as any other is" {
  var bytes = "12.345 67.8 a\n".pad_end(window_size).into_bytes()
  bytes[each(0..13)] = each(u8(0), '\t', '\n', '\r', ' ', '-', '.', '/', '0', '9', ':', 'e')
  if read_simple(bytes, 0) is some(fields) { expect fields == read_fields(bytes.utf8_lossy(), 0) }
}
