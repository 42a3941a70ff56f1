// Gives each book word its time in the recording.
import ./alignment { Alignment, Pair, Run, WordId }
import ./span { Span, Spans }

pub data Timing { span: Span, is_estimated: Bool }

// Times the book words from `first` up to `end`. A paired word gets its partner's span. Skipped
// words share the time between the pairs around them.
pub fn time_words(
  aligned: Alignment,
  book: [WordId],
  heard: [WordId],
  spans: Spans,
  first: Size,
  end: Size,
) -> List<Timing> {
  require book.size == aligned.book_size,
    heard.size == aligned.heard_size,
    first <= end <= book.size
  claim result.size == end - first

  // A word that isn't marked was really said, and at exactly that time.
  claim every i, timing in result {
    timing.is_estimated
      or any j, word in heard { word == book[first + i] and spans.has(j, timing.span) }
  }

  // A word is marked unless the alignment pairs it with the same word.
  claim every i, timing in result {
    timing.is_estimated or any run in aligned.runs { has_match(run, first + i, book, heard) }
  }

  var timings = List<Timing>(), later = aligned.runs_from(first)
  var previous = aligned.runs[..aligned.runs.size - later.size].last()?.end()
    else Pair { book: 0, heard: 0 }
  timings.reserve(end - first)
  while first + timings.size < end {
    word = first + timings.size
    next = later.first()?.start else aligned.end()
    if word < next.book {
      pause = spans.between(previous.heard, next.heard)
      for skipped in word..min(next.book, end) {
        span = pause.part(skipped - previous.book, next.book - previous.book)
        timings.push(Timing { span, is_estimated: true })
      }
    } else {
      (previous, later) = (later[0].end(), later[1..])
      (partner, count) = (next.heard + word - next.book, min(previous.book, end) - word)
      for i, span in spans.unpack(partner, partner + count) {
        timings.push(Timing { span, is_estimated: book[word + i] != heard[partner + i] })
      }
    }
  }

  timings
}

spec fn has_match(run: Run, word: Int, book: [WordId], heard: [WordId]) -> Bool {
  run.start.book <= word < run.start.book + run.size
    and book.get(word) == heard.get(run.start.heard + word - run.start.book)
}
