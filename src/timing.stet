// Gives each book word its time in the recording.
import ./alignment { Alignment, Pair, Run, WordId }
import ./span { Span, Spans }

pub data Timing { span: Span, is_estimated: Bool }

// Times the book words from `first` up to `end`. A paired word gets its partner's span. Skipped
// words share the time between the pairs around them.
pub fn time_words(
  aligned: Alignment,
  book: [WordId],
  heard: [WordId],
  spans: Spans,
  first: Size,
  end: Size,
) -> List<Timing> {
  require book.size == aligned.book_size,
    heard.size == aligned.heard_size,
    first <= end <= book.size
  claim result.size == end - first

  // A word that isn't marked was really said, and at exactly that time.
  claim every i, timing in result {
    timing.is_estimated
      or any j, word in heard { word == book[first + i] and spans.has(j, timing.span) }
  }

  // A word is marked unless the alignment pairs it with the same word.
  claim every i, timing in result {
    timing.is_estimated or any run in aligned.runs { has_match(run, first + i, book, heard) }
  }

  // A paired word has its partner's times, and is marked only if it was misheard.
  claim every i, timing in result {
    every run in aligned.runs { follows_run(timing, run, first + i, book, heard, spans) }
  }

  var timings = List<Timing>(), later = aligned.runs_from(first)
  var previous = aligned.runs[..aligned.runs.size - later.size].last()?.end()
    else Pair { book: 0, heard: 0 }
  timings.reserve(end - first)
  while first + timings.size < end {
    // `later` is the runs that end after the next word.
    invariant later.size <= aligned.runs.size
      and later == aligned.runs[aligned.runs.size - later.size..]
    invariant first + timings.size == end or every k, run in aligned.runs {
      (k < aligned.runs.size - later.size) == (run.start.book + run.size <= first + timings.size)
    }

    // Each paired word so far has its partner's times.
    invariant every i, timing in timings {
      every run in aligned.runs { follows_run(timing, run, first + i, book, heard, spans) }
    }

    word = first + timings.size
    proof aligned.runs_are_apart()
    next = later.first()?.start else aligned.end()
    if word < next.book {
      prove every run in aligned.runs {
        run.start.book + run.size <= word or next.book <= run.start.book
      }

      pause = spans.between(previous.heard, next.heard)
      for skipped in word..min(next.book, end) {
        invariant first + timings.size == skipped
        invariant every i, timing in timings {
          every run in aligned.runs { follows_run(timing, run, first + i, book, heard, spans) }
        }

        span = pause.part(skipped - previous.book, next.book - previous.book)
        timings.push(Timing { span, is_estimated: true })
      }
    } else {
      prove every run in aligned.runs {
        run == later[0]
          or run.start.book + run.size <= word
          or next.book + later[0].size <= run.start.book
      }

      (previous, later) = (later[0].end(), later[1..])
      (partner, count) = (next.heard + word - next.book, min(previous.book, end) - word)
      for i, span in spans.unpack(partner, partner + count) {
        invariant first + timings.size == word + i
        invariant every k, timing in timings {
          every run in aligned.runs { follows_run(timing, run, first + k, book, heard, spans) }
        }

        timings.push(Timing { span, is_estimated: book[word + i] != heard[partner + i] })
      }
    }
  }

  timings
}

spec fn has_match(run: Run, word: Int, book: [WordId], heard: [WordId]) -> Bool {
  run.start.book <= word < run.start.book + run.size
    and book.get(word) == heard.get(run.start.heard + word - run.start.book)
}

spec fn follows_run(
  timing: Timing,
  run: Run,
  word: Int,
  book: [WordId],
  heard: [WordId],
  spans: Spans,
) -> Bool {
  partner = run.start.heard + word - run.start.book
  if run.start.book <= word < run.start.book + run.size {
    spans.has(partner, timing.span)
      and timing.is_estimated == (book.get(word) != heard.get(partner))
  }
}
