// Gives each of the book's spoken words its time in the recording.
must only panic explicitly

import ./alignment { Alignment, has_one_run, is_run_of, run_of }
import ./span { Span, Spans, share }

// Times the book words from `first` up to `end`. A paired word gets its partner's span. Skipped
// words share the time between the pairs around them.
pub fn time_words(aligned: Alignment, spans: Spans, first: Size, end: Size) -> List<Span> {
  require spans.size() == aligned.heard_size, first <= end <= aligned.book_size
  claim result.size == end - first

  // This gives each word's times exactly, whatever the range that it's asked for in.
  claim every i, span in result { is_span_of(span, first + i, aligned, spans) }

  // That claim finds a word's run much as the code does, so the two could share a slip. This one
  // reads the runs directly: a paired word has its partner's times, even if it was misheard.
  claim every i, span in result {
    every run in aligned.runs {
      if run.has(first + i) { spans.has(run.partner(first + i), span) }
    }
  }

  var timed = List<Span>(), index = aligned.runs.size - aligned.runs_from(first).size
  timed.reserve(end - first)
  while first + timed.size < end {
    invariant first + timed.size == end or is_run_of(aligned, index, first + timed.size)

    // The words that are done have their exact times.
    invariant every i, span in timed { is_span_of(span, first + i, aligned, spans) }

    word = first + timed.size
    (previous, run) = (aligned.end_before(index), aligned.run(index))
    next = run.start
    if word < next.book {
      pause = spans.between(previous.heard, next.heard)
      for skipped in word..min(next.book, end) {
        proof has_one_run(aligned, index, skipped)
        timed.push(pause.part(skipped - previous.book, next.book - previous.book))
      }
    } else {
      (partner, count) = (next.heard + word - next.book, min(run.end().book, end) - word)
      for i, span in spans.unpack(partner, partner + count) {
        invariant first + timed.size == word + i

        proof has_one_run(aligned, index, word + i)
        timed.push(span)
      }

      index += 1
    }
  }

  proof aligned.runs_are_apart()
  timed
}

// When a book word starts, if `side` is 0, or ends, if it's 1.
spec fn time_of(word: Int, side: Int, aligned: Alignment, spans: Spans) -> Int {
  index = run_of(aligned, word, aligned.runs.size)
  (previous, next) = (aligned.end_before(index), aligned.run(index).start)
  if word >= next.book {
    return spans.time(2 * (next.heard + word - next.book) + side)
  }

  (start, end) = (spans.time(2 * previous.heard - 1), spans.time(2 * next.heard))
  share(start, end, word - previous.book + side, next.book - previous.book)
}

pub spec fn start_of(word: Int, aligned: Alignment, spans: Spans) -> Int {
  time_of(word, 0, aligned, spans)
}

pub spec fn end_of(word: Int, aligned: Alignment, spans: Spans) -> Int {
  time_of(word, 1, aligned, spans)
}

spec fn is_span_of(span: Span, word: Int, aligned: Alignment, spans: Spans) -> Bool {
  span.start == start_of(word, aligned, spans) and span.end == end_of(word, aligned, spans)
}

// No word ends before it starts, after the recording does, or after the next word starts.
pub proof fn never_runs_backward(word: Int, aligned: Alignment, spans: Spans) {
  require 0 <= word < aligned.book_size
  claim 0 <= start_of(word, aligned, spans) <= end_of(word, aligned, spans) <= spans.end()
  claim if word + 1 < aligned.book_size {
    end_of(word, aligned, spans) <= start_of(word + 1, aligned, spans)
  }

  index = run_of(aligned, word, aligned.runs.size)
  (previous, run) = (aligned.end_before(index), aligned.run(index))
  partner = run.start.heard + word - run.start.book

  // A skipped word has a share of a pause, and a paired one has a heard word's span.
  if word < run.start.book {
    (start, end) = (spans.time(2 * previous.heard - 1), spans.time(2 * run.start.heard))
    spans.times_rise(2 * previous.heard - 1, 2 * run.start.heard)
    span.shares_rise(start, end, word - previous.book, run.start.book - previous.book)
  } else {
    spans.times_rise(2 * partner, 2 * partner + 1)
  }

  if word + 1 < run.start.book + run.size { has_one_run(aligned, index, word + 1) }
}

pub proof fn never_runs_backward_over(first: Int, last: Int, aligned: Alignment, spans: Spans) {
  require 0 <= first <= last < aligned.book_size
  claim start_of(first, aligned, spans) <= end_of(last, aligned, spans)
  decreases last - first

  never_runs_backward(first, aligned, spans)
  if first < last { never_runs_backward_over(first + 1, last, aligned, spans) }
}
