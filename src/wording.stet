// Keeps the words of a text, without the text. Nearly all can be spelled again from their keys.
import ./alignment { WordId }
import ./vocabulary { Vocabulary, max_key_size }
import ./words { Form, capital, irregular }

// An irregular word, and where its letters end. They start where the previous one's end.
data Irregular { word: Size, end: Size }

// All that the words' ids leave out.
pub type Spellings { forms: List<Form>, irregulars: List<Irregular>, letters: List<u8> }

pub fn Spellings.new() -> Spellings { Spellings { forms: [], irregulars: [], letters: [] } }

pub fn Spellings.reserve(edit self, more: Size) { @forms.reserve(more) }

// Returns how many words to expect in some chunks that are like one. Far too much room isn't free,
// since a long list gets its memory 2 MB at a time.
pub fn room_for(chunks: Size, words_in_one: Size) -> Size {
  words_in_one + (chunks - 1) * words_in_one * 9 / 8
}

// Adds a word that was found in `text`.
pub inline fn Spellings.push(edit self, form: Form, text: [u8], start: Size, end: Size) {
  if form == irregular { @keep_letters(text[start..end]) }
  @forms.push(form)
}

fn Spellings.keep_letters(edit self, letters: [u8]) {
  @letters.extend(letters)
  @irregulars.push(Irregular { word: @forms.size, end: @letters.size })
}

pub fn Spellings.append(edit self, more: Spellings) {
  for each in more.irregulars {
    @irregulars.push(Irregular { word: @forms.size + each.word, end: @letters.size + each.end })
  }

  @forms.extend(more.forms)
  @letters.extend(more.letters)
}

// Spells a text's words one after another.
pub type Speller {
  ids: [WordId],
  spellings: read Spellings,
  vocabulary: read Vocabulary,
  word: Size,
  next_irregular: Size,
}

pub fn Speller.new(
  ids: [WordId],
  spellings: Spellings,
  vocabulary: Vocabulary,
  first_word: Size,
) -> Speller {
  next_irregular = spellings.irregulars.partition_point(each => each.word < first_word)
  Speller { ids, spellings, vocabulary, word: first_word, next_irregular }
}

// Keys are fetched this many words ahead, since a rare word's is seldom in the cache.
const lookahead = 12

// Writes the next word at `at`, and returns where it ends. It makes sure that `out` has `spare`
// bytes after that.
pub inline fn Speller.write_next(edit self, edit out: List<u8>, at: Size, spare: Size) -> Size {
  if @ids.get(@word + lookahead) is some(id) { @vocabulary.prefetch_key(id) }
  (form, id) = (@spellings.forms[@word], @ids[@word])
  @word += 1
  if form == irregular {
    start = if @next_irregular == 0 { 0 } else { @spellings.irregulars[@next_irregular - 1].end }
    letters = @spellings.letters[start..@spellings.irregulars[@next_irregular].end]
    @next_irregular += 1
    out.grow_to(at + letters.size + spare, 0)
    out[at..at + letters.size].copy_from(letters)
    return at + letters.size
  }

  if out.size < at + max_key_size + spare { out.grow_by(max(out.size / 8, 256) + spare, 0) }
  key = @vocabulary.key(id)
  out.store_le64(at, key.low ^ u64(form & capital))
  out.store_le64(at + 8, key.high)
  at + (form & ~capital)
}

// Returns the next `count` words, with spaces between them.
pub fn Speller.join(take self, count: Size) -> Text {
  var out = List<u8>(), at: Size = 0
  for _ in 0..count {
    at = @write_next(edit out, at, spare: 1)
    out[at] = ' '
    at += 1
  }

  out.truncate(max(at - 1, 0))
  out.into_text() else panic("the words came from a text")
}
