// Writes an aligned book as JSON, in parts that can be made at the same time.
part report_proof

import json
import ./aligned_book { AlignedBook }
import ./alignment { partner_of }
import ./decimals { Decimals }
import ./estimates
import ./highlights { MinHighlight }
import ./passages { Passage, Reading }
import ./span { Span }
import ./timed_passage { TimedPassage }
import ./timing
import ./vocabulary { not_in_book }

pub data Report { whole: AlignedBook, min_passage: Int, min_highlight: MinHighlight }

// A part's text should stay in the second-level cache.
const usual_part_size = 2048

// Returns the first book word of each part, and one past its last. There's always at least one.
pub fn Report.parts(self, size: Size = usual_part_size) -> List<(Size, Size)> {
  require size > 0

  // Each of the book's words is in one part, and the parts are in order.
  claim result.size > 0 and result[0].0 == 0 and result[result.size - 1].1 == @whole.book.ids.size
  claim every part in result { part.0 <= part.1 }
  claim every i in 1..result.size { 0 < result[i].0 }
  claim every i in 1..result.size { result[i - 1].1 == result[i].0 }

  count = @whole.book.ids.size
  List.filled_by(max(count.ceil_div(size), 1), k => (k * size, min((k + 1) * size, count)))
}

// The report is each part's `words`, and then the ending that's made from all their `passages`.
// Each item is on a line of its own, so that the output suits grep and diff too.
pub fn Report.words(self, first: Size, end: Size) -> List<u8> {
  claim result == @part_text(first, end)

  var out = List<u8>()
  if first == 0 { out.extend("\{\"score\":{@whole.score},\n\"words\":[") }
  @write_words(first, end, edit out)
  out
}

fn Report.find_passages(self, first: Size, end: Size) -> List<Passage> {
  require first <= end <= @whole.book.ids.size
  claim passages.outlines(result) == @listed_by_part(first, end)

  (start, stop) = @whole.spoken_range(first, end)
  passages.find(@whole.aligned, @whole.book_ids(), @whole.heard_ids(), @min_passage, start, stop)
}

pub fn Report.passages(self, first: Size, end: Size) -> List<u8> {
  var out = List<u8>()
  for passage in @find_passages(first, end) {
    out.extend(",\n")
    out.extend(json.encode(TimedPassage.of(passage, @whole)))
  }

  out
}

pub fn write_ending<E>(all_passages: [u8], add: fn([u8]) fails E) {
  add("\n],\n\"passages\":[")
  add(all_passages.strip_prefix(",") else all_passages)
  add("\n]}\n")
}

// Most lines are a little shorter than this.
const line_size = 100

// There's room in this for a line's numbers and their names, and the start of the next line.
const after_word = 64 + 3 * decimals.max_size + 16

// No word has a character that JSON escapes.
simd fn Report.write_words(self, first: Size, end: Size, edit out: List<u8>) {
  claim out == old out + @lines(first, end)

  spans = highlights.light(@whole, @min_highlight, first, end)
  marks = estimates.mark(@whole, first, end)
  offsets = @whole.book.offsets.unpack(first, end)
  var speller = @whole.book.speller(first), at = out.size
  var bytes = Decimals.new(), millis = Decimals.new()
  out.grow_by(line_size * spans.size, 0)
  for i, span in spans {
    invariant at <= out.size and out[..at] == old out + @lines(first, first + i)

    spec before = out[..at]
    if first + i > 0 { at = put(",", edit out, at) }
    at = put("\n\{\"text\":\"", edit out, at)
    at = speller.write_next(edit out, at, spare: after_word)
    edit rest = out[at..at + after_word]
    at += write_fields(offsets[i], span, marks[i], edit bytes, edit millis, edit rest)
    prove out[..at] == before + @line(first + i)
  }

  out.truncate(at)
}

// Writes what comes after a word's text, and returns its size.
inline fn write_fields(
  offset: Size,
  span: Span,
  is_estimated: Bool,
  edit bytes: Decimals,
  edit millis: Decimals,
  edit line: [u8],
) -> Size {
  claim result <= line.size
    and line[..result]
      == Row { text: [], offset, start_ms: span.start, end_ms: span.end, is_estimated }.fields()

  var size = put(`","offset":`, edit line, 0)
  size = bytes.write(offset, edit line, size)
  size = put(`,"start_ms":`, edit line, size)
  size = millis.write(span.start, edit line, size)
  size = put(`,"end_ms":`, edit line, size)
  size = millis.write(span.end, edit line, size)
  size = put(`,"estimated":`, edit line, size)
  put_ending(is_estimated, edit line, size)
}

// That takes no branch.
inline fn put_ending(is_estimated: Bool, edit out: [u8], at: Size) -> Size {
  claim result <= out.size
    and out[..result] == (old out)[..at] + if is_estimated { "true}".bytes } else { "false}".bytes }

  out.store_le64(at, if is_estimated { true_ending } else { false_ending })
  at + "false}".size - Int(is_estimated)
}

const true_ending = "true}".bytes.load_le64_padded()
const false_ending = "false}".bytes.load_le64_padded()

inline fn put(text: [u8], edit out: [u8], at: Size) -> Size {
  claim result <= out.size and out[..result] == (old out)[..at] + text

  out[at..at + text.size].copy_from(text)
  at + text.size
}
