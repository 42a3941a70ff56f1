// Says when each of the book's words is lit. A word lasts from the start of its first spoken word
// to the end of its last, and a short one is then held for longer.
must only panic explicitly

import ./aligned_book { AlignedBook }
import ./span { Millis, Span }
import ./timing

// The milliseconds that a short word is held for.
pub type MinHighlight = Int where 0 <= it <= 10_000

// In these three, `word` is a word of the book as it's written.
pub spec fn start_of(word: Int, whole: AlignedBook) -> Int {
  timing.start_of(whole.book_place(word), whole.aligned, whole.spans())
}

pub spec fn unheld_end_of(word: Int, whole: AlignedBook) -> Int {
  timing.end_of(whole.book_place(word + 1) - 1, whole.aligned, whole.spans())
}

pub spec fn end_of(word: Int, whole: AlignedBook, least: Int) -> Int {
  is_last = word + 1 >= whole.book.ids.size
  limit = if is_last { whole.narration.spans.end() } else { start_of(word + 1, whole) }
  max(unheld_end_of(word, whole), min(start_of(word, whole) + least, limit))
}

// Returns when each of the book's words from `first` up to `end` is lit.
pub fn light(whole: AlignedBook, least: MinHighlight, first: Size, end: Size) -> List<Span> {
  require first <= end <= whole.book.ids.size
  claim result.size == end - first
  claim every i, span in result {
    span.start == start_of(first + i, whole) and span.end == end_of(first + i, whole, least)
  }

  var spans = unheld_spans(whole, first, end)
  limit = if end < whole.book.ids.size {
    unheld_spans(whole, end, end + 1)[0].start
  } else {
    whole.narration.spans.last_end()
  }

  hold(edit spans, least, limit)
  spans
}

fn unheld_spans(whole: AlignedBook, first: Size, end: Size) -> List<Span> {
  require first <= end <= whole.book.ids.size
  claim result.size == end - first
  claim every i, span in result {
    span.start == start_of(first + i, whole) and span.end == unheld_end_of(first + i, whole)
  }

  (start, stop) = whole.spoken_range(first, end)
  spans = timing.time_words(whole.aligned, whole.spans(), start, stop)
  spoken = whole.spoken else return spans
  places = spoken.to_say.places(first, end)
  List.filled_by(end - first, i => {
    (from, to) = (places[i], places[i + 1])
    proof timing.never_runs_backward_over(from, to - 1, whole.aligned, whole.spans())
    Span { start: spans[from - start].start, end: spans[to - 1 - start].end }
  })
}

// Keeps each word lit for `least` in all, but only until the next one starts. The last of them is
// held no later than `limit`.
fn hold(edit spans: [Span], least: MinHighlight, limit: Millis) {
  claim every i, span in spans { span == held(old spans, i, least, limit) }

  for i in 0..spans.size {
    Span { start, end } = spans[i]
    next = spans.get(i + 1)?.start else limit
    spans[i] = Span { start, end: max(end, min(start + least, next)) }
  }
}

spec fn held(spans: [Span], i: Size, least: MinHighlight, limit: Millis) -> Span {
  require i < spans.size

  Span { start, end } = spans[i]
  next = if i + 1 < spans.size { spans[i + 1].start } else { limit }
  Span { start, end: max(end, min(start + least, next)) }
}
