// Reads a timed transcript, whose lines are START END WORD. It's put together from chunks that can
// be scanned at the same time.
import ./alignment { WordId }
import ./span { Millis, Span, Spans }
import ./time_fields { Problem }
import ./vocabulary { Vocabulary, batch_size, not_in_book }
import ./wording { Speller, Spellings, room_for }
import ./words { Found, irregular }

pub const chunk_ends = ascii_set("\n")

// Room is set aside for a word in every so many bytes, and lists grow if that isn't enough.
const bytes_per_word = 16

pub data BadLine { line: Size, problem: Problem }

// A line that has words.
data Entry { line: Size, span: Span, words: Size }

// The words of some lines in a row, which count from 1. They stop at the first bad one.
//
// A line's times depend on where the next starts, so `last` has none in `spans` yet.
pub type Lines {
  ids: List<WordId>,
  spellings: Spellings,
  spans: Spans,
  first: Entry? = none,
  last: Entry = Entry { line: 0, span: Span { start: 0, end: 0 }, words: 0 },
  count: Size = 0,
  bad: BadLine? = none,
}

pub fn Lines.new() -> Lines {
  Lines { ids: [], spellings: Spellings.new(), spans: Spans.new() }
}

fn Lines.reserve(edit self, more: Size) {
  @ids.reserve(more)
  @spellings.reserve(more)
  @spans.reserve(more)
}

// `offset` is the chunk's place in the transcript.
pub simd fn scan(text: Str, offset: Size, vocabulary: Vocabulary) -> Lines {
  var lines = Lines.new(), found = List<Found>(), at: Size = 0
  lines.reserve(text.size / bytes_per_word)
  if offset == 0 {
    at = text.size - text.trim_prefix("\u{feff}").trim_prefix("\u{feff}").size
  }

  while at < text.size {
    lines.count += 1
    lines.scan_line(text, edit at, edit found) catch problem {
      lines.bad = BadLine { line: lines.count, problem }
      break
    }

    at += 1
    if found.size >= batch_size { lines.add_words(text, edit found, vocabulary) }
  }

  lines.add_words(text, edit found, vocabulary)
  lines
}

// Empties `found`.
simd fn Lines.add_words(edit self, text: Str, edit found: List<Found>, vocabulary: Vocabulary) {
  for word in found { vocabulary.prefetch(word.key) }
  for word in found {
    id = if word.key.is_too_long() {
      vocabulary.find_long(words.key_text(text[word.start..word.end]))
    } else {
      vocabulary.find(word.key)
    }

    @ids.push(id)
    form = if id == not_in_book { irregular } else { word.form }
    @spellings.push(form, text, word.start, word.end)
  }

  found.clear()
}

// Moves `at` from a line's start to its end, and leaves its words in `found`.
inline fn Lines.scan_line(edit self, text: Str, edit at: Size, edit found: List<Found>) {
  fields = time_fields.read(text, at) else {
    at += text.bytes[at..].find_or_end('\n')
    return
  }

  if fields.end < fields.start { fail Problem.ends_early }
  before = found.size
  if words.last_on_line(text, fields.rest) is some((word, line_end)) {
    found.push(word)
    at = line_end
  } else {
    at = find_words(text, fields.rest, edit found)
  }

  count = found.size - before
  if count == 0 { return }
  entry = Entry { line: @count, span: Span { start: fields.start, end: fields.end }, words: count }
  if @first is none { @first = entry }
  @end_last(entry.span.start)
  @last = entry
}

// Adds the words from `start` on, and returns where their line ends.
fn find_words(text: Str, start: Size, edit found: List<Found>) -> Size {
  var at = start
  while words.next(text, edit at) is some(word) { found.push(word) }
  at
}

// Gives the last entry's words their times, now that the next one's start is known.
inline fn Lines.end_last(edit self, next_start: Millis) {
  if next_start < @last.span.start { fail Problem.starts_early }

  // Recognizers let words overlap a little, but only one can be highlighted.
  span = Span { start: @last.span.start, end: min(@last.span.end, next_start) }
  if @last.words == 1 {
    @spans.push(span)
  } else {
    for part in span.divide(@last.words) { @spans.push(part) }
  }
}

// Adds a chunk's lines, after making room for `count` chunks like it.
pub fn Lines.add(edit self, take more: Lines, count: Size) {
  if @bad is not none { return }
  if more.first is some(first) {
    @end_last(first.span.start) catch problem {
      @bad = BadLine { line: @count + first.line, problem }
      return
    }

    @reserve(room_for(count, more.ids.size))
    @ids.extend(more.ids)
    @spellings.append(more.spellings)
    @spans.append(more.spans)
    @last = more.last
  }

  if more.bad is some(bad) {
    @bad = BadLine { line: @count + bad.line, problem: bad.problem }
  }

  @count += more.count
}

// The ids are those of the book's vocabulary.
pub type Transcript {
  pub readonly ids: List<WordId>,
  pub readonly spans: Spans,
  spellings: Spellings,
}

pub fn Lines.finish(take self) -> Transcript {
  if @bad is some(bad) { fail bad }
  @end_last(@last.span.end) catch _ { panic("a span can't end before it starts") }
  Transcript { ids: take @ids, spans: take @spans, spellings: take @spellings }
}

pub fn Transcript.speller(self, vocabulary: Vocabulary, first_word: Size) -> Speller {
  Speller.new(@ids, @spellings, vocabulary, first_word)
}
