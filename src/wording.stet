// Keeps the words of a text, without the text. Nearly all can be spelled again from their keys.
import ./alignment { WordId }
import ./vocabulary { Vocabulary, max_key_size }
import ./words { Shape, Found, Word, capital, irregular, spells }

// An irregular word, and where its letters end. They start where the previous one's end.
data Irregular { word: Size, end: Size }

// All that the words' ids leave out. `words` has the words themselves, for claims.
pub type Spellings {
  shapes: List<Shape>,
  irregulars: List<Irregular>,
  letters: List<u8>,
  pub readonly words: ProofOnly<List<Word>>,
}
  claim @shapes.size == @words.size and every i, shape in @shapes {
    shape == irregular or spells(@words[i].name.key, shape, @words[i].text)
  }
  claim letters_before(@irregulars, @irregulars.size) == @letters.size
  claim every k, each in @irregulars {
    each.word < @words.size
      and @shapes.get(each.word) == irregular
      and letters_before(@irregulars, k) <= each.end <= @letters.size
      and @letters[letters_before(@irregulars, k)..each.end] == @words[each.word].text
  }
  claim every k, later in @irregulars {
    every j in 0..k { @irregulars[j].word < later.word }
  }
  claim every word, shape in @shapes {
    shape != irregular or any each in @irregulars { each.word == word }
  }

spec fn letters_before(irregulars: [Irregular], index: Int) -> Int {
  irregulars.get(index - 1)?.end else 0
}

pub fn Spellings.new() -> Spellings {
  claim result.words.size == 0

  Spellings { shapes: [], irregulars: [], letters: [], words: proof_only([]) }
}

pub fn Spellings.reserve(edit self, more: Size) {
  claim @words == old @words

  @shapes.reserve(more)
}

// Adds a word that was found in `text`. Its letters are kept if it's irregular, or if `has_id` is
// false, since it takes an id to get its key back.
pub inline fn Spellings.push(edit self, word: Found, text: [u8], long_key: Str, has_id: Bool) {
  spec whole = Word { text: text[word.start..word.end], name: word.name(long_key) }
  proved require word.is_in(text)
  claim @words == old @words + [whole]

  shape = if has_id { word.shape } else { irregular }
  if shape == irregular {
    keep_letters(edit @letters, edit @irregulars, @shapes.size, text[word.start..word.end])
  }

  @shapes.push(shape)
  @words = proof_only(@words + [whole])
}

fn keep_letters(edit letters: List<u8>, edit irregulars: List<Irregular>, word: Size, more: [u8]) {
  letters.extend(more)
  irregulars.push(Irregular { word, end: letters.size })
}

pub fn Spellings.append(edit self, more: Spellings) {
  claim @words == old @words + more.words

  (words, letters) = (@shapes.size, @letters.size)
  @irregulars.append(more.irregulars.map(each => Irregular {
    word: words + each.word,
    end: letters + each.end,
  }))

  @shapes.extend(more.shapes)
  @letters.extend(more.letters)
  @words = proof_only(@words + more.words)
}

// Spells a text's words one after another.
pub type Speller {
  pub readonly ids: [WordId],
  pub readonly spellings: read Spellings,
  pub readonly vocabulary: read Vocabulary,
  pub readonly word: Size,
  next_irregular: Size,
}
  claim @next_irregular <= @spellings.irregulars.size
    and every k, each in @spellings.irregulars { (k < @next_irregular) == (each.word < @word) }

pub fn Speller.new(
  ids: [WordId],
  spellings: Spellings,
  vocabulary: Vocabulary,
  first_word: Size,
) -> Speller {
  claim result.word == first_word and result.reads(ids, spellings, vocabulary)

  next_irregular = spellings.irregulars.partition_point(each => each.word < first_word)
  Speller { ids, spellings, vocabulary, word: first_word, next_irregular }
}

pub spec fn Speller.reads(
  self,
  ids: [WordId],
  spellings: Spellings,
  vocabulary: Vocabulary,
) -> Bool {
  @ids == ids and @spellings.words == spellings.words and @vocabulary.names == vocabulary.names
}

// Keys are fetched this many words ahead, since a rare word's is seldom in the cache.
const lookahead = 12

// Writes the next word at `at`, and returns where it ends. It makes sure that `out` has `spare`
// bytes after that.
pub inline fn Speller.write_next(edit self, edit out: List<u8>, at: Size, spare: Size) -> Size {
  proved require at <= out.size
  claim @word == old @word + 1 and @reads(old @ids, old @spellings, old @vocabulary)
  claim result + spare <= out.size

  // It's the word as it was written, as long as its id is from this vocabulary.
  claim @spellings.words.get(old @word) is some(word)
    and if @vocabulary.names.get(@ids[old @word]) == word.name {
      out[..result] == (old out)[..at] + word.text
    }

  if @ids.get(@word + lookahead) is some(id) { @vocabulary.prefetch_key(id) }
  (shape, id) = (@spellings.shapes[@word], @ids[@word])
  @word += 1
  if shape == irregular {
    start = if @next_irregular == 0 { 0 } else { @spellings.irregulars[@next_irregular - 1].end }
    letters = @spellings.letters[start..@spellings.irregulars[@next_irregular].end]
    @next_irregular += 1
    out.grow_to(at + letters.size + spare, 0)
    out[at..at + letters.size].copy_from(letters)
    return at + letters.size
  }

  if out.size < at + max_key_size + spare { out.grow_by(max(out.size / 8, 256) + spare, 0) }
  key = @vocabulary.key(id)
  out.store_le64(at, key.low ^ u64(shape & capital))
  out.store_le64(at + 8, key.high)
  prove every k in 0..max_key_size {
    out[at + k] == key.byte(k) ^ if k == 0 { shape & capital } else { 0 }
  } by {
    cases k
  }

  at + (shape & ~capital)
}

// Returns the next `count` words, with spaces between them.
pub fn Speller.join(take self, count: Size) -> Text {
  var out = List<u8>(), at: Size = 0
  for _ in 0..count {
    invariant at <= out.size

    at = @write_next(edit out, at, spare: 1)
    out[at] = ' '
    at += 1
  }

  out.truncate(max(at - 1, 0))
  out.into_text() else panic("the words came from a text")
}
