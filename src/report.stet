// Puts the steps together, and writes the result as JSON.
import json { Json }
import ./aligner
import ./passages { Passage }
import ./span { Millis, recording_end }
import ./timing
import ./transcript { Transcript }
import ./walk { Tiling }
import ./words { Word }

pub data TimedWord { text: Str, offset: Size, start_ms: Millis, end_ms: Millis, estimated: Bool }

TimedWord is Json

// `first_word` is a position in the report's words, and `line` is that word's line in the book.
pub data TimedPassage {
  kind: passages.Kind,
  line: Size,
  first_word: Size,
  word_count: Size,
  start_ms: Millis,
  end_ms: Millis,
  book: Text,
  heard: Text,
}

TimedPassage is Json

pub data Report { score: Int, words: List<TimedWord>, passages: List<TimedPassage> }

pub fn build(book: [Word], narration: Transcript, threads: Int, min_passage: Int) -> Report {
  require threads > 0

  // Every book word appears once, and in order.
  tested claim result.words.size == book.size
  tested claim every i, word in result.words {
    word.text == book[i].text and word.offset == book[i].offset
  }

  // Times never run backward.
  tested claim every word in result.words { word.start_ms <= word.end_ms }
  tested claim every i in 1..book.size { result.words[i - 1].end_ms <= result.words[i].start_ms }

  (book_ids, heard_ids) = words.number(book.map(word => word.text), narration.words)
  aligned = aligner.align(book_ids, heard_ids, Tiling { threads })
  timings = timing.time_words(aligned, book_ids, heard_ids, narration.spans)
  to_check = passages.find(aligned, book_ids, heard_ids, min_passage)
  Report {
    score: aligned.score(book_ids, heard_ids),
    words: timed_words(book, timings),
    passages: to_check.map(passage => timed_passage(passage, book, narration)),
  }
}

fn timed_words(book: [Word], timings: [timing.Timing]) -> List<TimedWord> {
  require timings.size == book.size
  claim every i, word in result {
    word.estimated == timings[i].is_estimated
      and word.start_ms == timings[i].span.start
      and word.end_ms == timings[i].span.end
  }

  List.filled_by(book.size, i => TimedWord {
    text: book[i].text,
    offset: book[i].offset,
    start_ms: timings[i].span.start,
    end_ms: timings[i].span.end,
    estimated: timings[i].is_estimated,
  })
}

// A passage lasts from the match before it to the match after it, which is the part to listen to.
fn timed_passage(passage: Passage, book: [Word], narration: Transcript) -> TimedPassage {
  (start, end, spans) = (passage.start, passage.end, narration.spans[..])
  TimedPassage {
    kind: passage.kind,
    line: (book.get(start.book) else book.last())?.line else 1,
    first_word: start.book,
    word_count: end.book - start.book,
    start_ms: recording_end(spans[..start.heard]),
    end_ms: spans.get(end.heard)?.start else recording_end(spans),
    book: book[start.book..end.book].map(word => word.text).join(" "),
    heard: narration.words[start.heard..end.heard].join(" "),
  }
}

pub fn Report.write<E>(self, add: fn([u8]) fails E) {
  add("\{\"score\":{@score},\n\"words\":")
  write_list(@words, add)
  add(",\n\"passages\":")
  write_list(@passages, add)
  add("}\n")
}

// Puts each item on a line of its own, so that the output suits grep and diff too.
fn write_list<T: Json, E>(items: [T], add: fn([u8]) fails E) {
  add("[")
  for i, item in items {
    add(if i == 0 { "\n" } else { ",\n" })
    add(json.encode(item))
  }

  add("\n]")
}
