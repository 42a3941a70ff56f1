// The book's words, which are put together from chunks that can be scanned at the same time.
import ./alignment { WordId }
import ./packed { Packed }
import ./vocabulary { Key, Vocabulary }
import ./wording { Speller, Spellings }
import ./words

// A chunk can end with any of these, since no word has one.
pub const chunk_ends = ascii_set(" \t\n")

// Room is set aside for a word in every so many bytes, and lists grow if that isn't enough.
const bytes_per_word = 4

// A chunk's words, which have no ids yet. `long_keys` has the keys that are too long for `keys`.
pub type Chunk {
  keys: List<Key>,
  long_keys: List<Text>,
  spellings: Spellings,
  offsets: Packed,
  line_ends: List<Size>,
}

// `offset` is the chunk's place in the book.
pub simd fn scan(text: Str, offset: Size) -> Chunk {
  room = text.size / bytes_per_word
  var keys = List<Key>(), long_keys = List<Text>(), spellings = Spellings.new(room)
  var offsets = Packed.new(), line_ends = List<Size>(), at: Size = 0
  keys.reserve(room)
  offsets.reserve(room)
  loop {
    while words.next(text, edit at) is some(word) {
      if word.key.is_too_long() { long_keys.push(words.key_text(text[word.start..word.end])) }
      keys.push(word.key)
      spellings.push(word.form, text, word.start, word.end)
      offsets.push(offset + word.start)
    }

    if at == text.size { break }
    line_ends.push(offset + at)
    at += 1
  }

  Chunk { keys, long_keys, spellings, offsets, line_ends }
}

// Offsets and line ends count bytes from 0.
pub type Book {
  pub readonly vocabulary: Vocabulary,
  pub readonly ids: List<WordId>,
  pub readonly offsets: Packed,
  spellings: Spellings,
  line_ends: List<Size>,
}

// Returns a book with no words yet, for a text of about this many bytes.
pub fn Book.new(text_size: Size) -> Book {
  room = text_size / bytes_per_word
  var ids = List<WordId>(), offsets = Packed.new()
  ids.reserve(room)
  offsets.reserve(room)
  Book { vocabulary: Vocabulary.new(), ids, offsets, spellings: Spellings.new(room), line_ends: [] }
}

pub fn Book.add(edit self, take chunk: Chunk) {
  var long_keys = chunk.long_keys[..]
  for key in chunk.keys {
    if key.is_too_long() {
      @ids.push(@vocabulary.add_long(long_keys[0]))
      long_keys = long_keys[1..]
    } else {
      @ids.push(@vocabulary.add(key))
    }
  }

  @spellings.append(chunk.spellings)
  @offsets.append(chunk.offsets)
  @line_ends.extend(chunk.line_ends)
}

pub fn Book.speller(self, first_word: Size) -> Speller {
  Speller.new(@ids, @spellings, @vocabulary, first_word)
}

// Lines count from 1.
pub fn Book.line_of(self, word: Size) -> Size {
  offset = @offsets.at(word)
  1 + @line_ends.partition_point(end => end < offset)
}
