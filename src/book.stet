// The book's words, which are put together from chunks that can be scanned at the same time.
import ./alignment { WordId }
import ./packed { Packed }
import ./vocabulary { Key, Vocabulary, batch_size, not_in_book }
import ./wording { Speller, Spellings, room_for }
import ./words

// A chunk can end with any of these, since no word has one.
pub const chunk_ends = ascii_set(" \t\n")

// Room is set aside for a word in every so many bytes, and lists grow if that isn't enough.
const bytes_per_word = 4

// A word that wasn't found among the common ones, and its place in its chunk.
data Rare { word: Size, key: Key }

// A chunk's words. The rare ones have no ids yet, and `long_keys` has those of their keys that are
// too long for a `Key`.
pub type Chunk {
  ids: List<WordId>,
  rare: List<Rare>,
  long_keys: List<Text>,
  spellings: Spellings,
  offsets: Packed,
  line_ends: List<Size>,
}

// Only one core at a time can add to the vocabulary. So it's started from a sample of the book, and
// all cores can look up the words in that, which are most of those that they meet.
pub simd fn common_words(sample: Str) -> Vocabulary {
  var common = Vocabulary.new()
  words.each_word(sample, word => {
    if not word.key.is_too_long() { _ = common.add(word.key) }
  })

  common
}

// `offset` is the chunk's place in the book.
pub simd fn scan(text: Str, offset: Size, common: Vocabulary) -> Chunk {
  room = text.size / bytes_per_word
  var ids = List<WordId>(), rare = List<Rare>(), long_keys = List<Text>()
  var spellings = Spellings.new(), offsets = Packed.new()
  ids.reserve(room)
  rare.reserve(room / 4)
  spellings.reserve(room)
  offsets.reserve(room)
  words.each_word(text, word => {
    if word.key.is_too_long() { long_keys.push(word.long_key(text)) }

    // No branch could guess which words are rare, so each is pushed, and most are dropped again.
    id = common.find_quickly(word.key)
    rare.push(Rare { word: ids.size, key: word.key })
    rare.truncate(rare.size - Int(id != not_in_book))
    ids.push(id)
    spellings.push(word.form, text, word.start, word.end)
    offsets.push(offset + word.start)
  })

  var line_ends = List<Size>(), line_start: Size = 0
  while text.bytes[line_start..].find('\n') is some(size) {
    line_ends.push(offset + line_start + size)
    line_start += size + 1
  }

  Chunk { ids, rare, long_keys, spellings, offsets, line_ends }
}

// Offsets and line ends count bytes from 0.
pub type Book {
  pub readonly vocabulary: Vocabulary,
  pub readonly ids: List<WordId>,
  pub readonly offsets: Packed,
  spellings: Spellings,
  line_ends: List<Size>,
}

// Returns a book with no words yet. Its chunks have to be scanned with the same common words.
pub fn Book.new(common: Vocabulary) -> Book {
  Book {
    vocabulary: common,
    ids: [],
    offsets: Packed.new(),
    spellings: Spellings.new(),
    line_ends: [],
  }
}

// Adds a chunk, after making room for `count` like it.
pub simd fn Book.add(edit self, take chunk: Chunk, count: Size) {
  room = room_for(count, chunk.ids.size)
  @ids.reserve(room)
  @offsets.reserve(room)
  @spellings.reserve(room)

  var long_keys = chunk.long_keys[..]
  first = @ids.size
  @ids.extend(chunk.ids)
  for batch in chunk.rare.chunks(batch_size) {
    for rare in batch { @vocabulary.prefetch(rare.key) }
    for rare in batch {
      if rare.key.is_too_long() {
        @ids[first + rare.word] = @vocabulary.add_long(long_keys[0])
        long_keys = long_keys[1..]
      } else {
        @ids[first + rare.word] = @vocabulary.add(rare.key)
      }
    }
  }

  @spellings.append(chunk.spellings)
  @offsets.append(chunk.offsets)
  @line_ends.extend(chunk.line_ends)
}

pub fn Book.speller(self, first_word: Size) -> Speller {
  Speller.new(@ids, @spellings, @vocabulary, first_word)
}

// Lines count from 1.
pub fn Book.line_of(self, word: Size) -> Size {
  offset = @offsets.at(word)
  1 + @line_ends.partition_point(end => end < offset)
}
