// The rules for one line of a transcript, which is START END WORD: what's heard in it, and when
// it's refused.
must only panic explicitly

import unicode
import ./span { Millis, Span, max_millis }
import ./tags { Tags }
import ./time_fields { Fields }
import ./words { Found, are_in }

// It takes two lines to show the last of these, so timeline.stet finds that one.
pub table Problem | message: Str {
  missing_field   | "expected START END WORD"
  bad_time        | "a time must be a number of seconds, from 0 to 9 trillion"
  odd_line_end    | "a line must end with LF or CR LF"
  confidence      | "expected START END WORD, with no column of confidences after the word"
  ends_early      | "the word ends before it starts"
  starts_early    | "the word starts before the one above it does"
}

const byte_order_mark = "\u{feff}"

// Returns where a transcript's first line starts. A file has two byte-order marks if a tool has
// added one twice. Such a transcript has always been read, so two are skipped, but no more.
pub fn first_line_start(text: Str) -> Size {
  text.size - text.trim_prefix(byte_order_mark).trim_prefix(byte_order_mark).size
}

// Moves `at` from a line's start to its end, and adds its words to `found`. Returns its times, or
// none if it has no word.
pub inline fn read(text: Str, edit at: Size, edit found: List<Found>) -> Span? {
  require at < text.size
  proved require are_in(found, text)
  claim are_in(found, text)
  claim if succeeds { old at <= at <= text.size and found.size >= old found.size }
  claim if succeeds { (result is none) == (found.size == old found.size) }

  fields = time_fields.read_simple(text, at) else read_fields(text, at) else {
    at += text.bytes[at..].find_or_end('\n')
    return none
  }

  before = found.size
  if words.last_on_line(text, fields.rest) is some((word, line_end)) {
    // The text is just ASCII letters and digits, and then LF or CR LF. So it has no bracket to open
    // a tag, no second field to be a confidence, and no odd line end.
    found.push(word)
    at = line_end
  } else {
    at = fields.rest + text.bytes[fields.rest..].find_or_end('\n')
    said = text.slice(fields.rest, at) else panic("fields and lines end between characters")
    if has_another_line(said) { fail Problem.odd_line_end }
    if has_confidence(said) { fail Problem.confidence }
    find_words(text, fields.rest, at, edit found)
  }

  if found.size == before { return none }
  if fields.end < fields.start { fail Problem.ends_early }
  Span { start: fields.start, end: fields.end }
}

// Reads the times of the line that starts at `at`, however they're written. Returns none if the
// line is blank.
pub fn read_fields(text: Str, at: Size) -> Fields? {
  require at <= text.size
  claim if succeeds and result is some(fields) { at <= fields.rest <= text.size }

  end = at + text.bytes[at..].find_or_end('\n')
  line = (text.slice(at, end) else panic("lines start and end between characters")).trim_end()
  if line.is_blank() { return none }
  (start_field, after_start) = cut_field(line.trim_start())
  (end_field, said) = cut_field(after_start)
  Fields {
    start: parse_time(start_field),
    end: parse_time(end_field),
    rest: at + line.size - said.size,
  }
}

const blank = ascii_set(" \t")

fn cut_field(line: Str) -> (Str, Str) {
  end = line.find_in(blank) else fail Problem.missing_field
  (line[..end], line[end..].trim_start_chars(blank))
}

fn parse_time(field: Str) -> Millis {
  seconds = field.to_float() else fail Problem.bad_time
  if seconds < 0.0 { fail Problem.bad_time }
  (seconds * 1000.0).round().to_int(0, max_millis) else fail Problem.bad_time
}

// Returns true if more text follows a line end other than LF. Its times would be taken for words.
fn has_another_line(said: Str) -> Bool {
  (trimmed, _) = unicode.split_suffix_where(said, char => char.is_space())
  trimmed.chars.any(is_line_end)
}

fn is_line_end(char: Char) -> Bool { char is '\u{b}'..='\r' | '\u{85}' | '\u{2028}' | '\u{2029}' }

// Returns true if the text is just two fields, and the second is like 0.98, from 0 to 1. It goes by
// the digits, since a float would round a number that's a little over 1.
fn has_confidence(said: Str) -> Bool {
  (fields, _) = unicode.split_suffix_where(said, char => char is ' ' | '\t' or is_line_end(char))
  second = fields.bytes[fields.bytes.find_in_or_end(blank)..].trim_start_chars(blank)
  (whole, some(places)) = second.cut('.') else return false
  if not (is_digits(whole) and is_digits(places)) { return false }
  units = whole.trim_start_chars("0")
  units.is_empty() or (units == "1" and places.all(digit => digit == '0'))
}

fn is_digits(field: [u8]) -> Bool { not field.is_empty() and field.all(byte => byte.is_digit()) }

// Adds the words from `start` up to the line's `end`, apart from those that are in tags.
fn find_words(text: Str, start: Size, end: Size, edit found: List<Found>) {
  require start <= end <= text.size
  proved require are_in(found, text)
  claim are_in(found, text)
  claim found.size >= old found.size

  var at = start, in_line = Tags.new(text, start, end)
  while words.next(text, edit at) is some(word) {
    if not in_line.is_in_tag(word.start) { found.push(word) }
  }
}
