// Puts the steps together, and writes the result as JSON, in parts that can be made at the same
// time.
import json { Json }
import ./aligner
import ./alignment { Alignment }
import ./book { Book }
import ./decimals { Decimals }
import ./passages { Passage }
import ./span { Millis }
import ./timing
import ./transcript { Transcript }
import ./walk { Tiling }

// `first_word` is a position in the report's words, and `line` is that word's line in the book.
data TimedPassage {
  kind: passages.Kind,
  line: Size,
  first_word: Size,
  word_count: Size,
  start_ms: Millis,
  end_ms: Millis,
  book: Text,
  heard: Text,
}

TimedPassage is Json

pub type Report {
  book: read Book,
  narration: read Transcript,
  aligned: Alignment,
  passages: List<Passage>,
}

pub fn build(book: Book, narration: Transcript, threads: Int, min_passage: Int) -> Report {
  require threads > 0

  aligned = aligner.align(book.ids, narration.ids, Tiling { threads })
  to_check = passages.find(aligned, book.ids, narration.ids, min_passage)
  Report { book, narration, aligned, passages: to_check }
}

// A part has the items of one of the report's two lists from `first` up to `end`.
pub type Part = words(first: Size, end: Size) | passages(first: Size, end: Size)

// A part's text should stay in the second-level cache.
const usual_part_size = 2048

// A passage takes about as long to write as this many words.
const words_per_passage = 32

// Returns the parts in order. Each list has at least one, for its brackets.
pub fn Report.parts(self, size: Size = usual_part_size) -> List<Part> {
  require size > 0

  ranges(@book.ids.size, size).map(((first, end)) => Part.words(first, end))
    + ranges(@passages.size, size.ceil_div(words_per_passage))
      .map(((first, end)) => Part.passages(first, end))
}

fn ranges(count: Size, size: Size) -> List<(Size, Size)> {
  List.filled_by(max(count.ceil_div(size), 1), k => (k * size, min((k + 1) * size, count)))
}

// Each item is on a line of its own, so that the output suits grep and diff too.
pub fn Report.text(self, part: Part) -> List<u8> {
  var out = List<u8>()
  match part {
    :words(first, end) => {
      if first == 0 {
        out.extend("\{\"score\":{@aligned.score(@book.ids, @narration.ids)},\n\"words\":[")
      }

      @write_words(first, end, edit out)
    }
    :passages(first, end) => {
      if first == 0 { out.extend("\n],\n\"passages\":[") }
      for i in first..end {
        out.extend(if i == 0 { "\n" } else { ",\n" })
        out.extend(json.encode(@timed_passage(@passages[i])))
      }

      if end == @passages.size { out.extend("\n]}\n") }
    }
  }

  out
}

// Most lines are a little shorter than this.
const line_size = 100

// There's room in this for a line's numbers and their names, and the start of the next line.
const after_word = 64 + 3 * decimals.max_size + 16

// No word has a character that JSON escapes.
simd fn Report.write_words(self, first: Size, end: Size, edit out: List<u8>) {
  timings = timing.time_words(@aligned, @book.ids, @narration.ids, @narration.spans, first, end)
  offsets = @book.offsets.unpack(first, end)
  var speller = @book.speller(first), bytes = Decimals.new(), millis = Decimals.new(), at = out.size
  out.grow_by(line_size * timings.size, 0)
  for i, timed in timings {
    if first + i > 0 { at = put(",", edit out, at) }
    at = put("\n\{\"text\":\"", edit out, at)
    at = speller.write_next(edit out, at, spare: after_word)

    edit line = out[at..at + after_word]
    var size = put(`","offset":`, edit line, 0)
    size = bytes.write(offsets[i], edit line, size)
    size = put(`,"start_ms":`, edit line, size)
    size = millis.write(timed.span.start, edit line, size)
    size = put(`,"end_ms":`, edit line, size)
    size = millis.write(timed.span.end, edit line, size)
    size = put(`,"estimated":`, edit line, size)
    line.store_le64(size, if timed.is_estimated { true_ending } else { false_ending })
    at += size + "false}".size - Int(timed.is_estimated)
  }

  out.truncate(at)
}

const true_ending = "true}".bytes.load_le64_padded()
const false_ending = "false}".bytes.load_le64_padded()

inline fn put(text: [u8], edit out: [u8], at: Size) -> Size {
  out[at..at + text.size].copy_from(text)
  at + text.size
}

// A passage lasts from the match before it to the match after it, which is the part to listen to.
fn Report.timed_passage(self, passage: Passage) -> TimedPassage {
  (start, end) = (passage.start, passage.end)
  span = @narration.spans.between(start.heard, end.heard)
  TimedPassage {
    kind: passage.kind(@book.ids, @narration.ids),
    line: if @book.ids.is_empty() { 1 } else { @book.line_of(min(start.book, @book.ids.size - 1)) },
    first_word: start.book,
    word_count: end.book - start.book,
    start_ms: span.start,
    end_ms: span.end,
    book: @book.speller(start.book).join(end.book - start.book),
    heard: @narration.speller(@book.vocabulary, start.heard).join(end.heard - start.heard),
  }
}
