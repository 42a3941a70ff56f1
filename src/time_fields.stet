// A quick way to read the START END of a transcript's line, if they're written in the usual way.
// line_rules.stet reads any others, and refuses the bad ones.
import masks
import ./span { Millis }

// `rest` is where the line's words start.
pub data Fields { start: Millis, end: Millis, rest: Size }

// Two simple times fit in 32 bytes, and the rest is for the loads to run over into.
const window_size = 48

// Reads a line whose times are like 1234.567, with one space or tab after each.
pub inline fn read_simple(bytes: [u8], at: Size) -> Fields? {
  claim if result is some(fields) { at <= fields.rest <= bytes.size }

  if bytes.size - at < window_size { return none }
  window = bytes[at..][..window_size]
  var stops = u64(masks.bitmask_x32(k => window[k] -% '0' >= 10)) | 0xf_0000_0000
  (start, second) = try simple_time(window, 0, edit stops)
  (end, rest) = try simple_time(window, second, edit stops)
  if window[rest] <= ' ' { return none }
  Fields { start, end, rest: at + rest }
}

// Reads up to 8 digits, a point, up to 3 digits and a blank, and returns where the next field is.
// `stops` has a bit for each byte ahead that isn't a digit.
inline fn simple_time(window: [u8], from: Size, edit stops: u64) -> (Millis, Size)? {
  point = masks.first_set_bit(stops)
  stops = masks.clear_first_set_bit(stops)
  end = masks.first_set_bit(stops)
  stops = masks.clear_first_set_bit(stops)
  (digits, places) = (point - from, end - point - 1)
  if not (1 <= digits <= 8 and 1 <= places <= 3 and window[point] == '.') { return none }
  if window[end] is not ' ' | '\t' { return none }

  // Each byte becomes a digit's value, with zeros before the seconds and after the fraction.
  seconds = (window.load_le64(from) <<% (64 - 8 * digits)) & 0x0f0f_0f0f_0f0f_0f0f
  fraction = Int(window.load_le32(point + 1) & (0x0f_0f0f >> (24 - 8 * places)))
  millis = 100 * (fraction & 0xff) + 10 * ((fraction >> 8) & 0xff) + (fraction >> 16)
  (1000 * eight_digits(seconds) + millis, end + 1)
}

// Joins neighboring digits, then neighboring pairs, and then the two halves.
inline fn eight_digits(digits: u64) -> Int {
  pairs = ((digits *% (10 * 0x100 + 1)) >> 8) & 0x00ff_00ff_00ff_00ff
  halves = ((pairs *% (100 * 0x1_0000 + 1)) >> 16) & 0x0000_ffff_0000_ffff
  Int((halves *% (10_000 * 0x1_0000_0000 + 1)) >> 32)
}
