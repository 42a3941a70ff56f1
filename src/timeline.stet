// Turns the times of a transcript's lines into a span for each word.
must only panic explicitly

import ./line_rules { Problem }
import ./span { Millis, Span, Spans }

// A line that has words.
pub data Entry { line: Size, span: Span, words: Size }

// A line's times depend on where the next starts, so `last` has none in `spans` yet.
pub type Timeline {
  spans: Spans,
  pub readonly first: Entry? = none,
  last: Entry = Entry { line: 0, span: Span { start: 0, end: 0 }, words: 0 },
}
  claim @spans.end() <= @last.span.start
  claim if @first is some(first) {
    first.span.start <= @last.span.start
      and (@spans.size() == 0 or first.span.start <= @spans.time(0))
  } else {
    @words() == 0
  }

pub spec fn Timeline.words(self) -> Int { @spans.size() + @last.words }

pub fn Timeline.new() -> Timeline {
  claim result.words() == 0

  Timeline { spans: Spans.new() }
}

pub fn Timeline.reserve(edit self, more: Size) {
  claim @words() == (old self).words() and @last == old @last

  @spans.reserve(more)
}

pub inline fn Timeline.push(edit self, entry: Entry) {
  claim fails == (entry.span.start < old @last.span.start)
  claim if succeeds { @words() == (old self).words() + entry.words }

  end_entry(edit @spans, @last, entry.span.start)
  if @first is none { @first = entry }
  @last = entry
}

pub spec fn Timeline.goes_back_at(self, more: Timeline) -> Bool {
  more.first is some(first) and first.span.start < @last.span.start
}

pub fn Timeline.append(edit self, more: Timeline) {
  claim fails == (old self).goes_back_at(more)
  claim if succeeds { @words() == (old self).words() + more.words() }

  first = more.first else return
  end_entry(edit @spans, @last, first.span.start)
  @spans.append(more.spans)
  if @first is none { @first = first }
  @last = more.last
}

pub fn Timeline.finish(take self) -> Spans {
  claim result.size() == (old self).words()

  Timeline { spans, last, .. } = take self
  var all = spans
  end_entry(edit all, last, last.span.end) catch _ { never }
  all
}

// Gives an entry's words their times, now that the next one's start is known.
inline fn end_entry(edit spans: Spans, entry: Entry, next_start: Millis) {
  proved require spans.end() <= entry.span.start
  claim fails == (next_start < entry.span.start)
  claim if fails { identical(spans, old spans) }
  claim if succeeds {
    spans.size() == (old spans).size() + entry.words and spans.end() <= next_start
  }

  claim if (old spans).size() > 0 {
    spans.time(0) == (old spans).time(0)
  } else {
    spans.size() == 0 or entry.span.start <= spans.time(0)
  }

  if next_start < entry.span.start { fail Problem.starts_early }

  // Recognizers let words overlap a little, but only one can be highlighted.
  span = Span { start: entry.span.start, end: min(entry.span.end, next_start) }
  if entry.words == 1 { return spans.push(span) }
  parts = span.divide(entry.words)
  for done, part in parts {
    invariant spans.size() == (old spans).size() + done

    spans.push(part)
  }
}
