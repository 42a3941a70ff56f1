// Gives each book word its time in the recording.
import ./alignment { Alignment, Pair, WordId }
import ./span { Millis, Span, in_order, recording_end }

pub data Timing { span: Span, is_estimated: Bool }

pub spec fn never_backward(timings: [Timing]) -> Bool {
  every i in 1..timings.size { timings[i - 1].span.end <= timings[i].span.start }
}

// A paired word gets its partner's span. Skipped words share the time between the pairs around
// them.
pub fn time_words(
  aligned: Alignment,
  book: [WordId],
  heard: [WordId],
  spans: [Span],
) -> List<Timing> {
  require book.size == aligned.book_size, heard.size == aligned.heard_size, spans.size == heard.size
  require every i in 1..spans.size { spans[i - 1].end <= spans[i].start }

  tested claim result.size == book.size and never_backward(result)
  tested claim every run in aligned.runs {
    every i in 0..run.size {
      has_partners_time(result[run.start.book + i], run.start.plus(i), book, heard, spans)
    }
  }

  tested claim every i, timing in result { timing.is_estimated or is_paired(aligned, i) }

  // A word that isn't marked was really said, and at exactly that time.
  tested claim every i, timing in result {
    timing.is_estimated or any j, word in heard { word == book[i] and spans[j] == timing.span }
  }

  // No word is highlighted after the narrator has finished.
  tested claim every timing in result { timing.span.end <= recording_end(spans) }

  var timings = List<Timing>(), now: Millis = 0
  for run in aligned.runs {
    pause = Span { start: now, end: spans[run.start.heard].start }
    timings.append(estimates(run.start.book - timings.size, pause))
    for i in 0..run.size {
      pair = run.start.plus(i)
      span = spans[pair.heard]
      timings.push(Timing { span, is_estimated: book[pair.book] != heard[pair.heard] })
      now = span.end
    }
  }

  timings.append(estimates(book.size - timings.size, Span {
    start: now,
    end: recording_end(spans),
  }))

  timings
}

fn estimates(count: Size, pause: Span) -> List<Timing> {
  pause.divide(count).map(span => Timing { span, is_estimated: true })
}

spec fn is_paired(aligned: Alignment, word: Int) -> Bool {
  any run in aligned.runs { run.start.book <= word < run.start.book + run.size }
}

spec fn has_partners_time(
  timing: Timing,
  pair: Pair,
  book: [WordId],
  heard: [WordId],
  spans: [Span],
) -> Bool {
  timing.span == spans[pair.heard] and timing.is_estimated == (book[pair.book] != heard[pair.heard])
}
