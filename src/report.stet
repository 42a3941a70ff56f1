// Puts the steps together, and writes the result as JSON, in parts that can be made at the same
// time.
import json { Json }
import parallel
import ./aligner
import ./alignment { Alignment }
import ./book { Book }
import ./decimals { Decimals }
import ./passages { Passage }
import ./span { Millis }
import ./timing
import ./transcript { Transcript }
import ./walk { Tiling }

// `first_word` is a position in the report's words, and `line` is that word's line in the book.
data TimedPassage {
  kind: passages.Kind,
  line: Size,
  first_word: Size,
  word_count: Size,
  start_ms: Millis,
  end_ms: Millis,
  book: Text,
  heard: Text,
}

TimedPassage is Json

pub type Report {
  book: read Book,
  narration: read Transcript,
  aligned: Alignment,
  score: Int,
  min_passage: Int,
}

const runs_per_job = 256

pub fn build(book: Book, narration: Transcript, threads: Int, min_passage: Int) -> Report {
  require threads > 0

  aligned = aligner.align(book.ids, narration.ids, Tiling { threads })
  score = parallel.fold(
    aligned.runs.size + 1,
    aligned.runs.size / runs_per_job + 1,
    0,
    (edit total, index) => { total += aligned.score_at(index, book.ids, narration.ids) },
    (edit total, take more) => { total += more },
  )

  Report { book, narration, aligned, score, min_passage }
}

// A part's text should stay in the second-level cache.
const usual_part_size = 2048

// Returns the first book word of each part, and one past its last. There's always at least one.
pub fn Report.parts(self, size: Size = usual_part_size) -> List<(Size, Size)> {
  require size > 0

  // Each of the book's words is in one part, and the parts are in order.
  claim result.size > 0 and result[0].0 == 0 and result[result.size - 1].1 == @book.ids.size
  claim every part in result { part.0 <= part.1 }
  claim every i in 1..result.size { result[i - 1].1 == result[i].0 }

  count = @book.ids.size
  List.filled_by(max(count.ceil_div(size), 1), k => (k * size, min((k + 1) * size, count)))
}

// The report is each part's `words`, and then the ending that's made from all their `passages`.
// Each item is on a line of its own, so that the output suits grep and diff too.
pub fn Report.words(self, first: Size, end: Size) -> List<u8> {
  var out = List<u8>()
  if first == 0 { out.extend("\{\"score\":{@score},\n\"words\":[") }
  @write_words(first, end, edit out)
  out
}

pub fn Report.passages(self, first: Size, end: Size) -> List<u8> {
  var out = List<u8>()
  for passage in passages.find(@aligned, @book.ids, @narration.ids, @min_passage, first, end) {
    out.extend(",\n")
    out.extend(json.encode(@timed_passage(passage)))
  }

  out
}

pub fn write_ending<E>(all_passages: [u8], add: fn([u8]) fails E) {
  add("\n],\n\"passages\":[")
  add(all_passages.strip_prefix(",") else all_passages)
  add("\n]}\n")
}

// Most lines are a little shorter than this.
const line_size = 100

// There's room in this for a line's numbers and their names, and the start of the next line.
const after_word = 64 + 3 * decimals.max_size + 16

// No word has a character that JSON escapes.
simd fn Report.write_words(self, first: Size, end: Size, edit out: List<u8>) {
  timings = timing.time_words(@aligned, @book.ids, @narration.ids, @narration.spans, first, end)
  offsets = @book.offsets.unpack(first, end)
  var speller = @book.speller(first), bytes = Decimals.new(), millis = Decimals.new(), at = out.size
  out.grow_by(line_size * timings.size, 0)
  for i, timed in timings {
    if first + i > 0 { at = put(",", edit out, at) }
    at = put("\n\{\"text\":\"", edit out, at)
    at = speller.write_next(edit out, at, spare: after_word)

    edit line = out[at..at + after_word]
    var size = put(`","offset":`, edit line, 0)
    size = bytes.write(offsets[i], edit line, size)
    size = put(`,"start_ms":`, edit line, size)
    size = millis.write(timed.span.start, edit line, size)
    size = put(`,"end_ms":`, edit line, size)
    size = millis.write(timed.span.end, edit line, size)
    size = put(`,"estimated":`, edit line, size)
    line.store_le64(size, if timed.is_estimated { true_ending } else { false_ending })
    at += size + "false}".size - Int(timed.is_estimated)
  }

  out.truncate(at)
}

const true_ending = "true}".bytes.load_le64_padded()
const false_ending = "false}".bytes.load_le64_padded()

inline fn put(text: [u8], edit out: [u8], at: Size) -> Size {
  out[at..at + text.size].copy_from(text)
  at + text.size
}

// A passage lasts from the match before it to the match after it, which is the part to listen to.
fn Report.timed_passage(self, passage: Passage) -> TimedPassage {
  (start, end) = (passage.start, passage.end)
  span = @narration.spans.between(start.heard, end.heard)
  TimedPassage {
    kind: passage.kind(@book.ids, @narration.ids),
    line: if @book.ids.is_empty() { 1 } else { @book.line_of(min(start.book, @book.ids.size - 1)) },
    first_word: start.book,
    word_count: end.book - start.book,
    start_ms: span.start,
    end_ms: span.end,
    book: @book.speller(start.book).join(end.book - start.book),
    heard: @narration.speller(@book.vocabulary, start.heard).join(end.heard - start.heard),
  }
}
