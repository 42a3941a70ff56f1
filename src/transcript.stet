// Puts a timed transcript together from chunks that can be scanned at the same time, and looks up
// its words. line_rules.stet reads each line.
must only panic explicitly

import ./alignment { WordId }
import ./chunks
import ./line_rules { Problem }
import ./span { Spans }
import ./timeline { Entry, Timeline }
import ./vocabulary { Name, Vocabulary, batch_size, is_id_of, not_in_book }
import ./wording { Speller, Spellings }
import ./words { Found, Word, are_in }

pub const chunk_ends = ascii_set("\n")

// Room is set aside for a word in every so many bytes, and lists grow if that isn't enough.
const bytes_per_word = 16

pub data BadLine { line: Size, problem: Problem }

// The words of some lines in a row, which count from 1. They stop at the first bad one.
pub type Lines {
  ids: List<WordId>,
  spellings: Spellings,
  times: Timeline,
  count: Size = 0,
  bad: BadLine? = none,
}
  claim @bad is not none or @ids.size == @times.words()
  claim @spellings.words.size == @ids.size

// Each word has the id that the book's vocabulary has for its name, or else `not_in_book`.
pub spec fn are_looked_up(ids: [WordId], heard: [Word], names: [Name]) -> Bool {
  ids.size == heard.size and every i, id in ids { is_id_of(names, id, heard[i].name) }
}

pub spec fn Lines.are_from(self, vocabulary: Vocabulary) -> Bool {
  are_looked_up(@ids, @spellings.words, vocabulary.names)
}

pub fn Lines.new() -> Lines {
  claim every vocabulary: Vocabulary { result.are_from(vocabulary) }

  Lines { ids: [], spellings: Spellings.new(), times: Timeline.new() }
}

// `offset` is the chunk's place in the transcript.
pub simd fn scan(text: Str, offset: Size, vocabulary: Vocabulary) -> Lines {
  claim result.are_from(vocabulary)

  var ids = List<WordId>(), spellings = Spellings.new(), times = Timeline.new()
  var found = List<Found>(), at: Size = 0, count: Size = 0, bad: BadLine? = none
  room = text.size / bytes_per_word
  ids.reserve(room)
  spellings.reserve(room)
  times.reserve(room)
  if offset == 0 { at = line_rules.first_line_start(text) }
  while at < text.size {
    invariant ids.size + found.size == times.words() and bad is none and count <= at

    count += 1
    scan_line(text, count, edit at, edit found, edit times) catch problem {
      bad = BadLine { line: count, problem }
      break
    }

    at += 1
    if found.size >= batch_size {
      look_up_words(text, edit found, vocabulary, edit ids, edit spellings)
    }
  }

  look_up_words(text, edit found, vocabulary, edit ids, edit spellings)
  Lines { ids, spellings, times, count, bad }
}

// Empties `found`.
simd fn look_up_words(
  text: Str,
  edit found: List<Found>,
  vocabulary: Vocabulary,
  edit ids: List<WordId>,
  edit spellings: Spellings,
) {
  proved require are_in(found, text) and are_looked_up(ids, spellings.words, vocabulary.names)
  claim are_looked_up(ids, spellings.words, vocabulary.names)
  claim ids.size == old ids.size + old found.size and found.size == 0

  for word in found { vocabulary.prefetch(word.key) }
  for word in found {
    long = word.long_key(text)
    id = if word.key.is_too_long() { vocabulary.find_long(long) } else { vocabulary.find(word.key) }
    ids.push(id)
    spellings.push(word, text, long, has_id: id != not_in_book)
  }

  found.clear()
}

// Moves `at` from a line's start to its end, and adds the line to `found` and `times`.
inline fn scan_line(
  text: Str,
  line: Size,
  edit at: Size,
  edit found: List<Found>,
  edit times: Timeline,
) {
  require at < text.size
  proved require are_in(found, text)
  claim are_in(found, text)
  claim if succeeds {
    found.size - old found.size == times.words() - (old times).words()
  }

  claim if succeeds { old at <= at <= text.size }

  before = found.size
  span = line_rules.read(text, edit at, edit found) else return
  times.push(Entry { line, span, words: found.size - before })
}

// Adds a chunk's lines, after making room for `count` chunks like it.
pub fn Lines.add(edit self, take more: Lines, count: Size) {
  claim every vocabulary: Vocabulary {
    if (old self).are_from(vocabulary) and (old more).are_from(vocabulary) { @are_from(vocabulary) }
  }

  // No chunk's words are lost, and no bad line is forgotten or made up.
  claim if @bad is none {
    @spellings.words == old @spellings.words + old more.spellings.words
  }

  claim (@bad is none)
    == (old @bad is none and old more.bad is none and not (old @times).goes_back_at(old more.times))

  if @bad is not none { return }
  if more.times.first is some(first) {
    room = chunks.room_for(count, more.ids.size)
    @ids.reserve(room)
    @spellings.reserve(room)
    @times.reserve(room)
    @times.append(more.times) catch problem {
      @bad = BadLine { line: line_after(@count, first.line), problem }
      return
    }

    @ids.extend(more.ids)
    @spellings.append(more.spellings)
  }

  if more.bad is some(bad) {
    @bad = BadLine { line: line_after(@count, bad.line), problem: bad.problem }
  }

  @count = line_after(@count, more.count)
}

fn line_after(lines: Size, more: Size) -> Size {
  Size.of(lines + more) else panic("a file has fewer than 2^56 lines")
}

// The ids are those of the book's vocabulary.
pub type Transcript {
  pub readonly ids: List<WordId>,
  pub readonly spans: Spans,
  pub readonly spellings: Spellings,
}
  // Each heard word has one span.
  claim @ids.size == @spans.size()

pub spec fn Transcript.words(self) -> List<Word> { @spellings.words }

pub spec fn Transcript.is_from(self, vocabulary: Vocabulary) -> Bool {
  are_looked_up(@ids, @words(), vocabulary.names)
}

pub fn Lines.finish(take self) -> Transcript {
  claim every vocabulary: Vocabulary {
    if succeeds and (old self).are_from(vocabulary) { result.is_from(vocabulary) }
  }

  claim fails == (old @bad is not none)
  claim if succeeds { result.words() == old @spellings.words }

  Lines { ids, spellings, times, bad, .. } = take self
  if bad is some(line) { fail line }
  Transcript { ids, spans: times.finish(), spellings }
}

pub fn Transcript.speller(self, vocabulary: Vocabulary, first_word: Size) -> Speller {
  Speller.new(@ids, @spellings, vocabulary, first_word)
}
