// Puts the steps together, and writes the result as JSON, in parts that can be made at the same
// time.
part report_proof

import json { Json }
import parallel
import ./aligner
import ./alignment { Alignment, WordId, partner_of }
import ./book { Book }
import ./decimals { Decimals }
import ./forms { Forms }
import ./matches
import ./passages { Passage, Reading }
import ./paths { Texts }
import ./span { Millis, Spans }
import ./spoken { Spoken }
import ./timing { MinHighlight, Timing }
import ./transcript { Transcript }
import ./vocabulary { not_in_book }
import ./walk { Tiling }

// `first_word` is a position in the report's words, and `line` is that word's line in the book.
data TimedPassage {
  kind: passages.Kind,
  line: Size,
  first_word: Size,
  word_count: Size,
  start_ms: Millis,
  end_ms: Millis,
  book: Text,
  heard: Text,
}

TimedPassage is Json

// It's the spoken texts that are aligned. `shares` has the spans of the spoken transcript's words,
// unless those are the words as written. `in_whole_match` then says which of the book's spoken
// words are paired with part of a transcript word that all matches.
pub type Report {
  book: read Book,
  narration: read Transcript,
  forms: read Forms,
  to_say: Spoken,
  said: Spoken,
  shares: Spans?,
  aligned: Alignment,
  in_whole_match: List<Bool>,
  score: Int,
  min_passage: Int,
  min_highlight: MinHighlight,
}
  claim @to_say.written == @book.ids and @said.written == @narration.ids
  claim @to_say.follows(@forms, @book.vocabulary.names)
    and @said.follows(@forms, @book.vocabulary.names)
  claim @forms.vocabulary.names.is_prefix_of(@book.vocabulary.names)
  claim if @shares is some(shares) {
    not @said.is_as_written() and @said.are_shares(shares, @narration.spans)
  } else {
    @said.is_as_written()
  }
  claim @aligned.book_size == @to_say.ids().size and @aligned.heard_size == @said.ids().size
  claim @said.is_as_written() or matches.are_flags(@in_whole_match, @aligned, @to_say.ids(), @said)
  // The alignment is a best one, and the score is its own.
  claim Texts { book: @to_say.ids(), heard: @said.ids() }.is_best_alignment(@aligned)
  claim @score == Texts { book: @to_say.ids(), heard: @said.ids() }.score_of(@aligned)
  // When the score allows a choice, the recording's last word goes to the earliest place.
  claim Texts { book: @to_say.ids(), heard: @said.ids() }.ends_earliest(@aligned)
  claim @book.is_numbered() and @narration.is_from(@book.vocabulary)

const runs_per_job = 256

pub fn build(
  book: Book,
  narration: Transcript,
  forms: Forms,
  threads: Int,
  min_passage: Int,
  min_highlight: MinHighlight,
) -> Report {
  require threads > 0
  proved require book.is_numbered_from(forms.vocabulary.names)
    and narration.is_from(book.vocabulary)
  claim result.min_highlight == min_highlight

  to_say = Spoken.new(book.ids, book.spellings, book.vocabulary, forms)
  said = Spoken.new(narration.ids, narration.spellings, book.vocabulary, forms)
  aligned = aligner.align(to_say.ids(), said.ids(), Tiling { threads })
  score = add_up(aligned, to_say.ids(), said.ids())
  shares = if said.is_as_written() { none } else { some(said.share(narration.spans)) }
  in_whole_match: List<Bool> = if said.is_as_written() {
    []
  } else {
    matches.flag_book(aligned, to_say.ids(), said)
  }

  Report {
    book,
    narration,
    forms,
    to_say,
    said,
    shares,
    aligned,
    in_whole_match,
    score,
    min_passage,
    min_highlight,
  }
}

fn add_up(aligned: Alignment, book: [WordId], heard: [WordId]) -> Int {
  proved require aligned.book_size == book.size and aligned.heard_size == heard.size
  claim result == Texts { book, heard }.score_of(aligned)

  count = aligned.runs.size + 1
  scores = parallel.filled_by(count.ceil_div(runs_per_job), k => {
    aligned.score_between(k * runs_per_job, min((k + 1) * runs_per_job, count), book, heard)
  })

  var score = 0
  for k, more in scores {
    invariant score == aligned.score_before(min(k * runs_per_job, count), book, heard)

    score += more
  }

  score
}

// Returns the spans of the spoken transcript's words.
fn Report.spans(self) -> read Spans {
  if @shares is some(shares) { shares } else { @narration.spans }
}

// A part's text should stay in the second-level cache.
const usual_part_size = 2048

// Returns the first book word of each part, and one past its last. There's always at least one.
pub fn Report.parts(self, size: Size = usual_part_size) -> List<(Size, Size)> {
  require size > 0

  // Each of the book's words is in one part, and the parts are in order.
  claim result.size > 0 and result[0].0 == 0 and result[result.size - 1].1 == @book.ids.size
  claim every part in result { part.0 <= part.1 }
  claim every i in 1..result.size { 0 < result[i].0 }
  claim every i in 1..result.size { result[i - 1].1 == result[i].0 }

  count = @book.ids.size
  List.filled_by(max(count.ceil_div(size), 1), k => (k * size, min((k + 1) * size, count)))
}

// The report is each part's `words`, and then the ending that's made from all their `passages`.
// Each item is on a line of its own, so that the output suits grep and diff too.
pub fn Report.words(self, first: Size, end: Size) -> List<u8> {
  claim result == @part_text(first, end)

  var out = List<u8>()
  if first == 0 { out.extend("\{\"score\":{@score},\n\"words\":[") }
  @write_words(first, end, edit out)
  out
}

fn Report.find_passages(self, first: Size, end: Size) -> List<Passage> {
  require first <= end <= @book.ids.size
  claim passages.outlines(result) == @listed_by_part(first, end)

  (start, stop) = (@to_say.first(first), @to_say.first(end))
  passages.find(@aligned, @to_say.ids(), @said.ids(), @min_passage, start, stop)
}

pub fn Report.passages(self, first: Size, end: Size) -> List<u8> {
  var out = List<u8>()
  for passage in @find_passages(first, end) {
    out.extend(",\n")
    out.extend(json.encode(@timed_passage(passage)))
  }

  out
}

pub fn write_ending<E>(all_passages: [u8], add: fn([u8]) fails E) {
  add("\n],\n\"passages\":[")
  add(all_passages.strip_prefix(",") else all_passages)
  add("\n]}\n")
}

// Times the book's words as they're written, from `first` up to `end`.
fn Report.time_words(self, first: Size, end: Size) -> List<Timing> {
  require first <= end <= @book.ids.size
  claim result.size == end - first
  claim every i, timed in result { @unheld_row(first + i).has_timing(timed) }

  (start, stop) = (@to_say.first(first), @to_say.first(end))
  timings = timing.time_words(@aligned, @to_say.ids(), @said.ids(), @spans(), start, stop)
  if @to_say.is_as_written() { return timings }
  List.filled_by(end - first, i => {
    (from, to) = (@to_say.first(first + i), @to_say.first(first + i + 1))
    joined = timing.join(timings[from - start..to - start], from, @aligned)
    prove joined.is_estimated
      == not timing.is_unbroken(from, to, @aligned, @to_say.ids(), @said.ids())
    Timing { ..joined, is_estimated: joined.is_estimated or @has_partial_match(from, to) }
  })
}

// Returns true if only part of a transcript word matches, among those that the book's spoken words
// from `first` up to `end` are paired with.
fn Report.has_partial_match(self, first: Size, end: Size) -> Bool {
  require first <= end <= @in_whole_match.size
  claim if not @said.is_as_written()
      and timing.is_unbroken(first, end, @aligned, @to_say.ids(), @said.ids()) {
    result == @is_partly_matched(first, end)
  }

  @in_whole_match[first..end].has(false)
}

// Times those words as they're lit, with the short ones held.
fn Report.light_words(self, first: Size, end: Size) -> List<Timing> {
  require first <= end <= @book.ids.size
  claim result.size == end - first
  claim every i, timed in result { @row(first + i).has_timing(timed) }

  var timings = @time_words(first, end)
  limit = if end < @book.ids.size {
    @time_words(end, end + 1)[0].span.start
  } else {
    @narration.spans.last_end()
  }

  timing.hold(edit timings, @min_highlight, limit)
  timings
}

// Most lines are a little shorter than this.
const line_size = 100

// There's room in this for a line's numbers and their names, and the start of the next line.
const after_word = 64 + 3 * decimals.max_size + 16

// No word has a character that JSON escapes.
simd fn Report.write_words(self, first: Size, end: Size, edit out: List<u8>) {
  claim out == old out + @lines(first, end)

  timings = @light_words(first, end)
  offsets = @book.offsets.unpack(first, end)
  var speller = @book.speller(first), bytes = Decimals.new(), millis = Decimals.new(), at = out.size
  out.grow_by(line_size * timings.size, 0)
  for i, timed in timings {
    invariant at <= out.size and out[..at] == old out + @lines(first, first + i)

    spec before = out[..at]
    if first + i > 0 { at = put(",", edit out, at) }
    at = put("\n\{\"text\":\"", edit out, at)
    at = speller.write_next(edit out, at, spare: after_word)
    at += write_fields(offsets[i], timed, edit bytes, edit millis, edit out[at..at + after_word])
    prove out[..at] == before + @line(first + i)
  }

  out.truncate(at)
}

// Writes what comes after a word's text, and returns its size.
inline fn write_fields(
  offset: Size,
  timed: Timing,
  edit bytes: Decimals,
  edit millis: Decimals,
  edit line: [u8],
) -> Size {
  claim result <= line.size
    and line[..result]
      == Row {
        text: [],
        offset,
        start_ms: timed.span.start,
        end_ms: timed.span.end,
        is_estimated: timed.is_estimated,
      }.fields()

  var size = put(`","offset":`, edit line, 0)
  size = bytes.write(offset, edit line, size)
  size = put(`,"start_ms":`, edit line, size)
  size = millis.write(timed.span.start, edit line, size)
  size = put(`,"end_ms":`, edit line, size)
  size = millis.write(timed.span.end, edit line, size)
  size = put(`,"estimated":`, edit line, size)
  put_ending(timed.is_estimated, edit line, size)
}

// That takes no branch.
inline fn put_ending(is_estimated: Bool, edit out: [u8], at: Size) -> Size {
  claim result <= out.size
    and out[..result] == (old out)[..at] + if is_estimated { "true}".bytes } else { "false}".bytes }

  out.store_le64(at, if is_estimated { true_ending } else { false_ending })
  at + "false}".size - Int(is_estimated)
}

const true_ending = "true}".bytes.load_le64_padded()
const false_ending = "false}".bytes.load_le64_padded()

inline fn put(text: [u8], edit out: [u8], at: Size) -> Size {
  claim result <= out.size and out[..result] == (old out)[..at] + text

  out[at..at + text.size].copy_from(text)
  at + text.size
}

// A passage lasts from the match before it to the match after it, which is the part to listen to.
fn Report.timed_passage(self, passage: Passage) -> TimedPassage {
  (start, end) = (passage.start, passage.end)
  span = @spans().between(start.heard, end.heard)
  (first_word, end_word) = @to_say.written_around(start.book, end.book)
  (first_heard, end_heard) = @said.written_around(start.heard, end.heard)
  TimedPassage {
    kind: passage.kind(@to_say.ids(), @said.ids()),
    line: if @book.ids.is_empty() { 1 } else { @book.line_of(min(first_word, @book.ids.size - 1)) },
    first_word,
    word_count: end_word - first_word,
    start_ms: span.start,
    end_ms: span.end,
    book: @book.speller(first_word).join(end_word - first_word),
    heard: @narration.speller(@book.vocabulary, first_heard).join(end_heard - first_heard),
  }
}
