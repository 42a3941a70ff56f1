// Gives each book word its time in the recording.
must only panic explicitly

import ./alignment { Alignment, WordId, has_one_run, is_run_of, partner_of, run_of }
import ./span { Millis, Span, Spans, share }

pub data Timing { span: Span, is_estimated: Bool }

// The milliseconds that a short word is held for.
pub type MinHighlight = Int where 0 <= it <= 10_000

// Times the book words from `first` up to `end`. A paired word gets its partner's span. Skipped
// words share the time between the pairs around them.
pub fn time_words(
  aligned: Alignment,
  book: [WordId],
  heard: [WordId],
  spans: Spans,
  first: Size,
  end: Size,
) -> List<Timing> {
  require book.size == aligned.book_size,
    heard.size == aligned.heard_size,
    heard.size == spans.size(),
    first <= end <= book.size
  claim result.size == end - first

  // This gives each timing exactly, whatever the range that it's asked for in.
  claim every i, timing in result { is_timing_of(timing, first + i, aligned, book, heard, spans) }

  // That claim finds a word's run much as the code does, so the two could share a slip. These two
  // read the runs directly. A skipped word is marked.
  claim every i, timing in result {
    timing.is_estimated or any run in aligned.runs { run.has(first + i) }
  }

  // A paired word has its partner's times, and is marked just if it was misheard.
  claim every i, timing in result {
    every run in aligned.runs {
      if run.has(first + i) {
        spans.has(run.partner(first + i), timing.span)
          and timing.is_estimated == (book[first + i] != heard.get(run.partner(first + i)))
      }
    }
  }

  var timings = List<Timing>(), index = aligned.runs.size - aligned.runs_from(first).size
  timings.reserve(end - first)
  while first + timings.size < end {
    invariant first + timings.size == end or is_run_of(aligned, index, first + timings.size)
    invariant every i, timing in timings {
      is_timing_of(timing, first + i, aligned, book, heard, spans)
    }

    word = first + timings.size
    (previous, run) = (aligned.end_before(index), aligned.run(index))
    next = run.start
    if word < next.book {
      pause = spans.between(previous.heard, next.heard)
      for skipped in word..min(next.book, end) {
        proof has_one_run(aligned, index, skipped)
        span = pause.part(skipped - previous.book, next.book - previous.book)
        timings.push(Timing { span, is_estimated: true })
      }
    } else {
      (partner, count) = (next.heard + word - next.book, min(run.end().book, end) - word)
      for i, span in spans.unpack(partner, partner + count) {
        invariant first + timings.size == word + i

        proof has_one_run(aligned, index, word + i)
        timings.push(Timing { span, is_estimated: book[word + i] != heard[partner + i] })
      }

      index += 1
    }
  }

  proof aligned.runs_are_apart()
  timings
}

// Times a word as a whole, given the timings of its spoken words, which start at book word `first`.
pub fn join(parts: [Timing], first: Size, aligned: Alignment) -> Timing {
  require parts.size > 0, first + parts.size <= aligned.book_size
  require parts[0].span.start <= parts[parts.size - 1].span.end
  claim result.span.start == parts[0].span.start
    and result.span.end == parts[parts.size - 1].span.end
  claim result.is_estimated == any k, part in parts {
    part.is_estimated or partner_of(first + k, aligned) != partner_of(first, aligned) + k
  }

  if parts.size == 1 { return parts[0] }
  (start, end) = (parts[0].span.start, parts[parts.size - 1].span.end)
  var is_broken = false
  partner = aligned.partner(first)
  for k, part in parts {
    if part.is_estimated or aligned.partner(first + k) != partner + k { is_broken = true }
  }

  Timing { span: Span { start, end }, is_estimated: is_broken }
}

// Keeps each word lit for `least` in all, but only until the next one starts. The last of them is
// held no later than `limit`.
pub fn hold(edit timings: [Timing], least: MinHighlight, limit: Millis) {
  claim every i, timing in timings { timing == held(old timings, i, least, limit) }

  for i in 0..timings.size {
    Span { start, end } = timings[i].span
    next = timings.get(i + 1)?.span.start else limit
    timings[i].span = Span { start, end: max(end, min(start + least, next)) }
  }
}

spec fn held(timings: [Timing], i: Size, least: MinHighlight, limit: Millis) -> Timing {
  require i < timings.size

  Span { start, end } = timings[i].span
  next = if i + 1 < timings.size { timings[i + 1].span.start } else { limit }
  Timing { ..timings[i], span: Span { start, end: max(end, min(start + least, next)) } }
}

// The book words from `first` up to `end` are paired with matching words that were heard one
// straight after another.
pub spec fn is_unbroken(
  first: Int,
  end: Int,
  aligned: Alignment,
  book: [WordId],
  heard: [WordId],
) -> Bool {
  every word in first..end {
    not is_estimated(word, aligned, book, heard)
      and partner_of(word, aligned) == partner_of(first, aligned) + word - first
  }
}

// When a book word starts, if `side` is 0, or ends, if it's 1.
spec fn time_of(word: Int, side: Int, aligned: Alignment, spans: Spans) -> Int {
  index = run_of(aligned, word, aligned.runs.size)
  (previous, next) = (aligned.end_before(index), aligned.run(index).start)
  if word >= next.book {
    return spans.time(2 * (next.heard + word - next.book) + side)
  }

  (start, end) = (spans.time(2 * previous.heard - 1), spans.time(2 * next.heard))
  share(start, end, word - previous.book + side, next.book - previous.book)
}

pub spec fn start_of(word: Int, aligned: Alignment, spans: Spans) -> Int {
  time_of(word, 0, aligned, spans)
}

pub spec fn end_of(word: Int, aligned: Alignment, spans: Spans) -> Int {
  time_of(word, 1, aligned, spans)
}

pub spec fn is_estimated(word: Int, aligned: Alignment, book: [WordId], heard: [WordId]) -> Bool {
  next = aligned.run(run_of(aligned, word, aligned.runs.size)).start
  word < next.book or book.get(word) != heard.get(partner_of(word, aligned))
}

pub spec fn is_timing_of(
  timing: Timing,
  word: Int,
  aligned: Alignment,
  book: [WordId],
  heard: [WordId],
  spans: Spans,
) -> Bool {
  timing.span.start == start_of(word, aligned, spans)
    and timing.span.end == end_of(word, aligned, spans)
    and timing.is_estimated == is_estimated(word, aligned, book, heard)
}

// No word ends before it starts, after the recording does, or after the next word starts.
pub proof fn never_runs_backward(word: Int, aligned: Alignment, spans: Spans) {
  require 0 <= word < aligned.book_size
  claim 0 <= start_of(word, aligned, spans) <= end_of(word, aligned, spans) <= spans.end()
  claim if word + 1 < aligned.book_size {
    end_of(word, aligned, spans) <= start_of(word + 1, aligned, spans)
  }

  index = run_of(aligned, word, aligned.runs.size)
  (previous, run) = (aligned.end_before(index), aligned.run(index))
  partner = run.start.heard + word - run.start.book

  // A skipped word has a share of a pause, and a paired one has a heard word's span.
  if word < run.start.book {
    (start, end) = (spans.time(2 * previous.heard - 1), spans.time(2 * run.start.heard))
    spans.times_rise(2 * previous.heard - 1, 2 * run.start.heard)
    span.shares_rise(start, end, word - previous.book, run.start.book - previous.book)
  } else {
    spans.times_rise(2 * partner, 2 * partner + 1)
  }

  if word + 1 < run.start.book + run.size { has_one_run(aligned, index, word + 1) }
}

pub proof fn never_runs_backward_over(first: Int, last: Int, aligned: Alignment, spans: Spans) {
  require 0 <= first <= last < aligned.book_size
  claim start_of(first, aligned, spans) <= end_of(last, aligned, spans)
  decreases last - first

  never_runs_backward(first, aligned, spans)
  if first < last { never_runs_backward_over(first + 1, last, aligned, spans) }
}
