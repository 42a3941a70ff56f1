// A passage as the report lists it, with its times and its words as they're written.
import json { Json }
import ./aligned_book { AlignedBook }
import ./passages { Passage }
import ./span { Millis }

// `first_word` is a position in the report's words, and `line` is that word's line in the book.
pub data TimedPassage {
  kind: passages.Kind,
  line: Size,
  first_word: Size,
  word_count: Size,
  start_ms: Millis,
  end_ms: Millis,
  book: Text,
  heard: Text,
}

pub TimedPassage is Json

// A passage lasts from the match before it to the match after it, which is the part to listen to.
pub fn TimedPassage.of(passage: Passage, whole: AlignedBook) -> TimedPassage {
  span = whole.spans().between(passage.start.heard, passage.end.heard)
  (start, end) = whole.written_around(passage.start, passage.end)
  book = whole.book
  TimedPassage {
    kind: passage.kind(whole.book_ids(), whole.heard_ids()),
    line: if book.ids.is_empty() { 1 } else { book.line_of(min(start.book, book.ids.size - 1)) },
    first_word: start.book,
    word_count: end.book - start.book,
    start_ms: span.start,
    end_ms: span.end,
    book: book.speller(start.book).join(end.book - start.book),
    heard: whole.narration.speller(book.vocabulary, start.heard).join(end.heard - start.heard),
  }
}
