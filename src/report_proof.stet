// Says what the report's text is, and proves the rules about it.
part of report

// What the report says of a word.
pub spec data Row { text: List<u8>, offset: Int, start_ms: Int, end_ms: Int, is_estimated: Bool }

pub spec fn Report.size(self) -> Int { @whole.book.ids.size }

pub spec fn Report.row(self, word: Int) -> Row {
  Row { ..@unheld_row(word), end_ms: highlights.end_of(word, @whole, @min_highlight) }
}

// What it would say without `--min-highlight`.
pub spec fn Report.unheld_row(self, word: Int) -> Row {
  Row {
    text: @whole.book.spellings.words.get(word)?.text else [],
    offset: @whole.book.offsets.numbers.get(word) else 0,
    start_ms: highlights.start_of(word, @whole),
    end_ms: highlights.unheld_end_of(word, @whole),
    is_estimated: estimates.is_estimated(word, @whole),
  }
}

spec fn Row.fields(self) -> [u8] {
  `","offset":`.bytes
    + signed_decimal(@offset)
    + `,"start_ms":`.bytes
    + signed_decimal(@start_ms)
    + `,"end_ms":`.bytes
    + signed_decimal(@end_ms)
    + `,"estimated":`.bytes
    + if @is_estimated { "true}".bytes } else { "false}".bytes }
}

spec fn Report.line(self, word: Int) -> [u8] {
  opaque

  comma: [u8] = if word > 0 { ",".bytes } else { [] }
  comma + "\n\{\"text\":\"".bytes + @row(word).text + @row(word).fields()
}

// A line for each word from `first` up to `end`, in order.
pub spec fn Report.lines(self, first: Int, end: Int) -> [u8] {
  decreases end - first

  if end <= first { [] } else { @lines(first, end - 1) + @line(end - 1) }
}

pub spec fn Report.opening(self) -> [u8] {
  "\{\"score\":".bytes + signed_decimal(@whole.score) + ",\n\"words\":[".bytes
}

pub spec fn Report.part_text(self, first: Int, end: Int) -> [u8] {
  (if first == 0 { @opening() } else { [] }) + @lines(first, end)
}

pub proof fn Report.parts_join(self, parts: [(Size, Size)]) {
  require parts.size > 0 and parts[0].0 == 0 and every part in parts { part.0 <= part.1 }
  require every i in 1..parts.size { 0 < parts[i].0 == parts[i - 1].1 }
  claim parts.flat_map(part => @part_text(part.0, part.1))
    == @opening() + @lines(0, parts[parts.size - 1].1)
  decreases parts.size

  if parts.size > 1 {
    @parts_join(parts[..parts.size - 1])
    @lines_join(0, parts[parts.size - 1].0, parts[parts.size - 1].1)
  }
}

proof fn Report.lines_join(self, first: Int, middle: Int, end: Int) {
  require first <= middle <= end
  claim @lines(first, middle) + @lines(middle, end) == @lines(first, end)
  decreases end - middle

  if middle < end { @lines_join(first, middle, end - 1) }
}

// No word ends before it starts or after the recording does, or starts before the one before it
// has ended.
pub proof fn Report.times_never_run_backward(self, word: Int) {
  require 0 <= word < @size()
  claim 0 <= @row(word).start_ms <= @row(word).end_ms <= @whole.narration.spans.end()
  claim if word + 1 < @size() { @row(word).end_ms <= @row(word + 1).start_ms }

  (first, last) = (@whole.book_place(word), @whole.book_place(word + 1) - 1)
  timing.never_runs_backward(last, @whole.aligned, @whole.spans())
  timing.never_runs_backward_over(first, last, @whole.aligned, @whole.spans())
}

// Holding changes nothing of a word but its end, and never shortens it.
pub proof fn Report.holding_only_delays_ends(self, word: Int) {
  require 0 <= word < @size()

  (held, without) = (@row(word), Report { ..self, min_highlight: 0 }.row(word))
  claim without == @unheld_row(word)
  claim held == Row { ..without, end_ms: held.end_ms } and without.end_ms <= held.end_ms

  timing.never_runs_backward_over(
    @whole.book_place(word),
    @whole.book_place(word + 1) - 1,
    @whole.aligned,
    @whole.spans(),
  )
}

// A word that lasts long enough is left alone. Any other is lit for just that long, unless the
// next word starts sooner or the recording ends.
pub proof fn Report.short_words_are_held(self, word: Int) {
  require 0 <= word < @size()

  (held, unheld) = (@row(word), @unheld_row(word))
  stop = if word + 1 < @size() { @row(word + 1).start_ms } else { @whole.narration.spans.end() }
  claim if unheld.end_ms - unheld.start_ms >= @min_highlight {
    held == unheld
  } else {
    held.end_ms == min(held.start_ms + @min_highlight, stop)
  }

  @times_never_run_backward(word)
}

// A book word and a heard word have the same id just if they have the same name.
pub proof fn Report.ids_follow_names(self, word: Int, heard: Int) {
  require 0 <= word < @size(), 0 <= heard < @whole.narration.ids.size
  claim (@whole.book.ids[word] == @whole.narration.ids[heard])
    == (@whole.book.spellings.words[word].name == @whole.narration.words()[heard].name)
}

// A word that isn't marked was really said: all of its spoken form, unbroken, and at exactly the
// time that the report gives, before any hold.
pub proof fn Report.unmarked_words_were_said(self, word: Int) {
  require 0 <= word < @size(), not @row(word).is_estimated

  form = @whole.forms.spoken(@whole.book.ids[word], @whole.book.spellings.words[word].name.key)
  claim any j in 0..@whole.heard_ids().size {
    j + form.size <= @whole.heard_ids().size
      and (every k, id in form { id != not_in_book and @whole.heard_ids()[j + k] == id })
      and @whole.spans().time(2 * j) == @row(word).start_ms
      and @whole.spans().time(2 * (j + form.size) - 1) == @unheld_row(word).end_ms
  }

  claim if @whole.forms.is_empty() {
    any j, said in @whole.narration.words() {
      said.name == @whole.book.spellings.words[word].name
        and @whole.narration.spans.time(2 * j) == @row(word).start_ms
        and @whole.narration.spans.time(2 * j + 1) == @unheld_row(word).end_ms
    }
  }

  (first, end) = (@whole.book_place(word), @whole.book_place(word + 1))
  prove @whole.book_ids()[first..end] == form
  heard = partner_of(first, @whole.aligned)
  prove 0 <= heard and heard + form.size <= @whole.heard_ids().size
  prove every k, id in form { id != not_in_book and @whole.heard_ids()[heard + k] == id }
  prove @whole.spans().time(2 * heard) == @row(word).start_ms
  prove @whole.spans().time(2 * (heard + form.size) - 1) == @unheld_row(word).end_ms
}

// A word is marked if only part of a transcript word that it was paired with matches the book.
pub proof fn Report.partly_matched_words_are_marked(self, word: Int, heard: Int) {
  require 0 <= word < @size(), 0 <= heard < @whole.narration.ids.size

  (first, end) = (@whole.heard_place(heard), @whole.heard_place(heard + 1))
  is_paired = any spoken in @whole.book_place(word)..@whole.book_place(word + 1) {
    first <= partner_of(spoken, @whole.aligned) < end
  }

  claim if is_paired and not @row(word).is_estimated {
    every part in first..end {
      @whole.aligned.is_heard_matched(part, @whole.book_ids(), @whole.heard_ids())
    }
  }
}

spec fn Report.reading(self) -> Reading {
  Reading { aligned: @whole.aligned, book: @whole.book_ids(), heard: @whole.heard_ids() }
}

spec fn Report.listed_by_part(self, first: Int, end: Int) -> [passages.Outline] {
  @reading().listed_by_range(@min_passage, @whole.book_place(first), @whole.book_place(end))
}

// Between them, the parts find each of the book's passages once, and in order.
pub proof fn Report.parts_list_each_passage_once(self, size: Size) {
  require size > 0
  claim @parts(size).flat_map(part => @listed_by_part(part.0, part.1))
    == @reading().listed(@min_passage)

  ranges = @parts(size).map(part => @whole.spoken_range(part.0, part.1))
  @reading().ranges_list_each_once(@min_passage, ranges)
  @parts_are_ranges(@parts(size), ranges)
}

proof fn Report.parts_are_ranges(self, parts: [(Size, Size)], ranges: [(Size, Size)]) {
  require parts.size == ranges.size
  require every i, part in parts {
    ranges[i].0 == @whole.book_place(part.0) and ranges[i].1 == @whole.book_place(part.1)
  }

  claim parts.flat_map(part => @listed_by_part(part.0, part.1))
    == ranges.flat_map(range => @reading().listed_by_range(@min_passage, range.0, range.1))
  decreases parts.size

  if parts.size > 0 {
    @parts_are_ranges(parts[..parts.size - 1], ranges[..parts.size - 1])
  }
}

// Holding words doesn't change a byte of the passages.
pub proof fn Report.holding_leaves_passages(self, first: Size, end: Size) {
  require first <= end <= @size()
  claim @passages(first, end) == Report { ..self, min_highlight: 0 }.passages(first, end)
}
