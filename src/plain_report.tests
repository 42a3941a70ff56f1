// A plain and slow way from the two texts to the report, for the fast one to be compared with. It
// fills the whole table, and holds the whole report.
import json { Json }
import ./alignment { Pair, WordId }
import ./models
import ./passages
import ./plain_input
import ./span { Millis, Span }
import ./walk { Tiling }

data TimedWord { text: Str, offset: Size, start_ms: Millis, end_ms: Millis, estimated: Bool }

TimedWord is Json

data TimedPassage {
  kind: passages.Kind,
  line: Size,
  first_word: Size,
  word_count: Size,
  start_ms: Millis,
  end_ms: Millis,
  book: Text,
  heard: Text,
}

TimedPassage is Json

pub data Timing { span: Span, is_estimated: Bool }

fn recording_end(spans: [Span]) -> Millis { spans.last()?.end else 0 }

pub fn time_words(pairs: [Pair], book: [WordId], heard: [WordId], spans: [Span]) -> List<Timing> {
  var timings = List<Timing>(), now: Millis = 0
  for pair in pairs {
    span = spans[pair.heard]
    timings.append(estimates(pair.book - timings.size, Span { start: now, end: span.start }))
    timings.push(Timing { span, is_estimated: book[pair.book] != heard[pair.heard] })
    now = span.end
  }

  timings + estimates(book.size - timings.size, Span { start: now, end: recording_end(spans) })
}

fn estimates(count: Size, pause: Span) -> List<Timing> {
  pause.divide(count).map(span => Timing { span, is_estimated: true })
}

pub fn report(book_text: Str, transcript_text: Str, min_passage: Int) -> Text {
  (book, narration) = (plain_input.split(book_text), plain_input.parse(transcript_text))
  (book_ids, heard_ids) = plain_input.number(book.map(word => word.text), narration.words)
  aligned = walk.align_last(book_ids, heard_ids, Tiling { threads: 1 })
  spans = narration.spans[..]
  timings = time_words(models.pairs_of(aligned), book_ids, heard_ids, spans)
  timed_words = List.filled_by(book.size, i => TimedWord {
    text: book[i].text,
    offset: book[i].offset,
    start_ms: timings[i].span.start,
    end_ms: timings[i].span.end,
    estimated: timings[i].is_estimated,
  })

  to_check = passages.find(aligned, book_ids, heard_ids, min_passage, 0, book.size).map(passage => {
    (start, end) = (passage.start, passage.end)
    TimedPassage {
      kind: passage.kind(book_ids, heard_ids),
      line: (book.get(start.book) else book.last())?.line else 1,
      first_word: start.book,
      word_count: end.book - start.book,
      start_ms: recording_end(spans[..start.heard]),
      end_ms: spans.get(end.heard)?.start else recording_end(spans),
      book: book[start.book..end.book].map(word => word.text).join(" "),
      heard: narration.words[start.heard..end.heard].join(" "),
    }
  })

  "\{\"score\":{aligned.score(book_ids, heard_ids)},\n\"words\":{listed(timed_words)},\n"
    + "\"passages\":{listed(to_check)}}\n"
}

fn listed<T: Json>(items: [T]) -> Text {
  "[" + items.map(item => "\n{json.encode(item)}").join(",") + "\n]"
}
