// Puts the steps together, and writes the result as JSON.
import json { Json }
import ./aligner
import ./book { Book }
import ./passages { Passage }
import ./span { Millis, Span, recording_end }
import ./timing
import ./transcript { Transcript }
import ./walk { Tiling }

pub data TimedWord { text: Text, offset: Size, start_ms: Millis, end_ms: Millis, estimated: Bool }

TimedWord is Json

// `first_word` is a position in the report's words, and `line` is that word's line in the book.
pub data TimedPassage {
  kind: passages.Kind,
  line: Size,
  first_word: Size,
  word_count: Size,
  start_ms: Millis,
  end_ms: Millis,
  book: Text,
  heard: Text,
}

TimedPassage is Json

pub data Report { score: Int, words: List<TimedWord>, passages: List<TimedPassage> }

pub fn build(book: Book, narration: Transcript, threads: Int, min_passage: Int) -> Report {
  require threads > 0

  aligned = aligner.align(book.ids, narration.ids, Tiling { threads })
  spans = narration.spans.unpack(0, narration.spans.size())
  timings = timing.time_words(aligned, book.ids, narration.ids, spans)
  to_check = passages.find(aligned, book.ids, narration.ids, min_passage)
  Report {
    score: aligned.score(book.ids, narration.ids),
    words: timed_words(book, timings),
    passages: to_check.map(passage => timed_passage(passage, book, narration, spans)),
  }
}

fn timed_words(book: Book, timings: [timing.Timing]) -> List<TimedWord> {
  offsets = book.offsets.unpack(0, timings.size)
  List.filled_by(timings.size, i => TimedWord {
    text: book.speller(i).join(1),
    offset: offsets[i],
    start_ms: timings[i].span.start,
    end_ms: timings[i].span.end,
    estimated: timings[i].is_estimated,
  })
}

// A passage lasts from the match before it to the match after it, which is the part to listen to.
fn timed_passage(
  passage: Passage,
  book: Book,
  narration: Transcript,
  spans: [Span],
) -> TimedPassage {
  (start, end) = (passage.start, passage.end)
  TimedPassage {
    kind: passage.kind,
    line: if book.ids.is_empty() { 1 } else { book.line_of(min(start.book, book.ids.size - 1)) },
    first_word: start.book,
    word_count: end.book - start.book,
    start_ms: recording_end(spans[..start.heard]),
    end_ms: spans.get(end.heard)?.start else recording_end(spans),
    book: book.speller(start.book).join(end.book - start.book),
    heard: narration.speller(book.vocabulary, start.heard).join(end.heard - start.heard),
  }
}

pub fn Report.write<E>(self, add: fn([u8]) fails E) {
  add("\{\"score\":{@score},\n\"words\":")
  write_list(@words, add)
  add(",\n\"passages\":")
  write_list(@passages, add)
  add("}\n")
}

// Puts each item on a line of its own, so that the output suits grep and diff too.
fn write_list<T: Json, E>(items: [T], add: fn([u8]) fails E) {
  add("[")
  for i, item in items {
    add(if i == 0 { "\n" } else { ",\n" })
    add(json.encode(item))
  }

  add("\n]")
}
