// The book's words, which are put together from chunks that can be scanned at the same time.
import ./alignment { WordId }
import ./chunks
import ./packed { Packed }
import ./vocabulary { Key, Name, Vocabulary, batch_size, long_name, not_in_book }
import ./wording { Speller, Spellings }
import ./words { Word }

// A chunk can end with any of these, since no word has one.
pub const chunk_ends = ascii_set(" \t\n")

// Room is set aside for a word in every so many bytes, and lists grow if that isn't enough.
const bytes_per_word = 4

// A word that wasn't found among the common ones, and its place in its chunk.
data Rare { word: Size, key: Key }

// A chunk's words. The rare ones have no ids yet, and `long_keys` has those of their keys that are
// too long for a `Key`. For claims, `common` is the names that it was scanned with.
pub type Chunk {
  ids: List<WordId>,
  rare: List<Rare>,
  long_keys: List<Text>,
  pub readonly spellings: Spellings,
  pub readonly offsets: Packed,
  line_ends: List<Size>,
  pub readonly common: ProofOnly<List<Name>>,
}
  claim @offsets.numbers.size == @ids.size
  claim are_sorted_out(@ids, @rare, @long_keys, @spellings.words, @common)

// Each word has its common id, or else is listed as rare, with its key.
spec fn are_sorted_out(
  ids: [WordId],
  rare: [Rare],
  long_keys: [Text],
  found: [Word],
  common: [Name],
) -> Bool {
  ids.size == found.size
    and long_keys.size == long_before(rare, rare.size)
    and (every i, id in ids {
      if id == not_in_book {
        any each in rare { each.word == i }
      } else {
        common.get(id) == found[i].name
      }
    })
    and every k, each in rare {
      each.word < ids.size
        and if each.key.is_too_long() {
          long_keys.get(long_before(rare, k)) is some(text)
            and found[each.word].name == long_name(text)
        } else {
          found[each.word].name == each.key.name()
        }
    }
}

spec fn long_before(rare: [Rare], end: Size) -> Int {
  require end <= rare.size

  rare[..end].count(each => each.key.is_too_long())
}

// Only one core at a time can add to the vocabulary. So it's started from a sample of the book, and
// all cores can look up the words in that, which are most of those that they meet. The `known`
// words keep their ids.
pub simd fn common_words(sample: Str, known: Vocabulary) -> Vocabulary {
  claim known.names.is_prefix_of(result.names)

  var common = known
  words.each_word(sample, word => {
    if not word.key.is_too_long() { _ = common.add(word.key) }
  })

  common
}

// `offset` is the chunk's place in the book.
pub simd fn scan(text: Str, offset: Size, common: Vocabulary) -> Chunk {
  claim result.common == common.names

  // Each word is what the text has at its offset.
  claim are_placed(result.spellings.words, result.offsets.numbers, text, offset)

  room = text.size / bytes_per_word
  var ids = List<WordId>(), rare = List<Rare>(), long_keys = List<Text>()
  var spellings = Spellings.new(), offsets = Packed.new()
  ids.reserve(room)
  rare.reserve(room / 4)
  spellings.reserve(room)
  offsets.reserve(room)
  words.each_word(text, word => {
    invariant are_sorted_out(ids, rare, long_keys, spellings.words, common.names)
    invariant are_placed(spellings.words, offsets.numbers, text, offset)

    long = word.long_key(text)
    if word.key.is_too_long() { long_keys.push(long) }

    // No branch could guess which words are rare, so each is pushed, and most are dropped again.
    id = common.find_quickly(word.key)
    rare.push(Rare { word: ids.size, key: word.key })
    rare.truncate(rare.size - Int(id != not_in_book))
    ids.push(id)
    spellings.push(word, text, long, has_id: true)
    offsets.push(offset + word.start)
  })

  var line_ends = List<Size>(), line_start: Size = 0
  while text.bytes[line_start..].find('\n') is some(size) {
    line_ends.push(offset + line_start + size)
    line_start += size + 1
  }

  Chunk { ids, rare, long_keys, spellings, offsets, line_ends, common: proof_only(common.names) }
}

// `text` is the part of the book from `start` on.
pub spec fn are_placed(found: [Word], offsets: [Size], text: [u8], start: Int) -> Bool {
  found.size == offsets.size
    and every i, word in found { appears_at(text, word.text, offsets[i] - start) }
}

// Offsets and line ends count bytes from 0.
pub type Book {
  pub readonly vocabulary: Vocabulary,
  pub readonly ids: List<WordId>,
  pub readonly offsets: Packed,
  pub readonly spellings: Spellings,
  line_ends: List<Size>,
}
  claim @offsets.numbers.size == @ids.size and @spellings.words.size == @ids.size

// Each word has the id of its own name.
pub spec fn Book.is_numbered(self) -> Bool {
  every i, id in @ids {
    id != not_in_book and @vocabulary.names.get(id) == @spellings.words[i].name
  }
}

pub spec fn Book.is_numbered_from(self, common: [Name]) -> Bool {
  @is_numbered() and common.is_prefix_of(@vocabulary.names)
}

// Returns a book with no words yet. Its chunks have to be scanned with the same common words.
pub fn Book.new(common: Vocabulary) -> Book {
  claim result.vocabulary.names == common.names and result.ids.size == 0

  Book {
    vocabulary: common,
    ids: [],
    offsets: Packed.new(),
    spellings: Spellings.new(),
    line_ends: [],
  }
}

// Adds a chunk, after making room for `count` like it.
pub simd fn Book.add(edit self, take chunk: Chunk, count: Size) {
  claim if (old self).is_numbered_from(old chunk.common) { @is_numbered_from(old chunk.common) }
  claim @spellings.words == old @spellings.words + old chunk.spellings.words
  claim @offsets.numbers == old @offsets.numbers + old chunk.offsets.numbers

  room = chunks.room_for(count, chunk.ids.size)
  @ids.reserve(room)
  @offsets.reserve(room)
  @spellings.reserve(room)

  first = @ids.size
  @ids.extend(chunk.ids)
  chunk.number_rare_words(edit @ids[first..], edit @vocabulary)
  @spellings.append(chunk.spellings)
  @offsets.append(chunk.offsets)
  @line_ends.extend(chunk.line_ends)
}

inline fn Chunk.number_rare_words(self, edit ids: [WordId], edit vocabulary: Vocabulary) {
  proved require ids == @ids
  claim (old vocabulary.names).is_prefix_of(vocabulary.names)
  claim if @common.is_prefix_of(old vocabulary.names) {
    every i, id in ids {
      id != not_in_book and vocabulary.names.get(id) == @spellings.words[i].name
    }
  }

  var long: Size = 0
  for k, rare in @rare {
    invariant long == long_before(@rare, k)
      and (old vocabulary.names).is_prefix_of(vocabulary.names)
    invariant every j in 0..k { ids[@rare[j].word] != not_in_book }
    invariant every i, id in ids {
      if id == not_in_book {
        @ids[i] == not_in_book
      } else if @common.is_prefix_of(old vocabulary.names) {
        vocabulary.names.get(id) == @spellings.words[i].name
      }
    }

    if k % batch_size == 0 {
      for later in @rare[k..].first_items(batch_size) { vocabulary.prefetch(later.key) }
    }

    if rare.key.is_too_long() {
      ids[rare.word] = vocabulary.add_long(@long_keys[long])
      long += 1
    } else {
      ids[rare.word] = vocabulary.add(rare.key)
    }
  }
}

pub fn Book.speller(self, first_word: Size) -> Speller {
  claim result.word == first_word and result.reads(@ids, @spellings, @vocabulary)

  Speller.new(@ids, @spellings, @vocabulary, first_word)
}

// Lines count from 1.
pub fn Book.line_of(self, word: Size) -> Size {
  offset = @offsets.at(word)
  1 + @line_ends.partition_point(end => end < offset)
}
