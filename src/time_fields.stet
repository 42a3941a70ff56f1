// Reads the START END that a line of the transcript begins with.
import masks
import ./span { Millis, max_millis }

pub table Problem | message: Str {
  missing_field   | "expected START END WORD"
  bad_time        | "a time must be a number of seconds, from 0 to 9 trillion"
  odd_line_end    | "a line must end with LF or CR LF"
  confidence      | "expected START END WORD, with no column of confidences after the word"
  ends_early      | "the word ends before it starts"
  starts_early    | "the word starts before the one above it does"
}

// `rest` is where the line's words start.
pub data Fields { start: Millis, end: Millis, rest: Size }

// Reads the line that starts at `at`. Returns none if it's blank.
pub inline fn read(text: Str, at: Size) -> Fields? {
  claim if succeeds and result is some(fields) { at <= fields.rest <= text.size }

  if read_simple(text.bytes, at) is some(fields) { return fields }
  read_any(text, at)
}

fn read_any(text: Str, at: Size) -> Fields? {
  line = text[at..at + text.bytes[at..].find_or_end('\n')].trim_end()
  if line.is_blank() { return none }
  (start_field, after_start) = cut_field(line.trim_start())
  (end_field, said) = cut_field(after_start)
  Fields {
    start: parse_time(start_field),
    end: parse_time(end_field),
    rest: at + line.size - said.size,
  }
}

pub const blank = ascii_set(" \t")

fn cut_field(line: Str) -> (Str, Str) {
  end = line.find_in(blank) else fail Problem.missing_field
  (line[..end], line[end..].trim_start_chars(blank))
}

fn parse_time(field: Str) -> Millis {
  seconds = field.to_float() else fail Problem.bad_time
  if seconds < 0.0 { fail Problem.bad_time }
  (seconds * 1000.0).round().to_int(0, max_millis) else fail Problem.bad_time
}

// Two simple times fit in 32 bytes, and the rest is for the loads to run over into.
const window_size = 48

// Reads a line whose times are like 1234.567, with one space or tab after each.
inline fn read_simple(bytes: [u8], at: Size) -> Fields? {
  if bytes.size - at < window_size { return none }
  window = bytes[at..][..window_size]
  var stops = u64(masks.bitmask_x32(k => window[k] -% '0' >= 10)) | 0xf_0000_0000
  (start, second) = try simple_time(window, 0, edit stops)
  (end, rest) = try simple_time(window, second, edit stops)
  if window[rest] <= ' ' { return none }
  Fields { start, end, rest: at + rest }
}

// Reads up to 8 digits, a point, up to 3 digits and a blank, and returns where the next field is.
// `stops` has a bit for each byte ahead that isn't a digit.
inline fn simple_time(window: [u8], from: Size, edit stops: u64) -> (Millis, Size)? {
  point = masks.first_set_bit(stops)
  stops = masks.clear_first_set_bit(stops)
  end = masks.first_set_bit(stops)
  stops = masks.clear_first_set_bit(stops)
  (digits, places) = (point - from, end - point - 1)
  if not (1 <= digits <= 8 and 1 <= places <= 3 and window[point] == '.') { return none }
  if window[end] is not ' ' | '\t' { return none }

  // Each byte becomes a digit's value, with zeros before the seconds and after the fraction.
  seconds = (window.load_le64(from) <<% (64 - 8 * digits)) & 0x0f0f_0f0f_0f0f_0f0f
  fraction = Int(window.load_le32(point + 1) & (0x0f_0f0f >> (24 - 8 * places)))
  millis = 100 * (fraction & 0xff) + 10 * ((fraction >> 8) & 0xff) + (fraction >> 16)
  (1000 * eight_digits(seconds) + millis, end + 1)
}

// Joins neighboring digits, then neighboring pairs, and then the two halves.
inline fn eight_digits(digits: u64) -> Int {
  pairs = ((digits *% (10 * 0x100 + 1)) >> 8) & 0x00ff_00ff_00ff_00ff
  halves = ((pairs *% (100 * 0x1_0000 + 1)) >> 16) & 0x0000_ffff_0000_ffff
  Int((halves *% (10_000 * 0x1_0000_0000 + 1)) >> 32)
}
