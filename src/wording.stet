// Keeps the words of a text, without the text. Nearly all can be spelled again from their keys.
import hint
import ./alignment { WordId }
import ./vocabulary { Vocabulary, max_key_size }
import ./words { Form, capital, irregular }

// An irregular word, and where its letters end. They start where the previous one's end.
data Irregular { word: Size, end: Size }

// All that the words' ids leave out.
pub type Spellings { forms: List<Form>, irregulars: List<Irregular>, letters: List<u8> }

pub fn Spellings.new(room: Size) -> Spellings {
  var forms = List<Form>()
  forms.reserve(room)
  Spellings { forms, irregulars: [], letters: [] }
}

// Adds a word that was found in `text`.
pub inline fn Spellings.push(edit self, form: Form, text: [u8], start: Size, end: Size) {
  if form == irregular { @keep_letters(text[start..end]) }
  @forms.push(form)
}

fn Spellings.keep_letters(edit self, letters: [u8]) {
  hint.no_inline()
  @letters.extend(letters)
  @irregulars.push(Irregular { word: @forms.size, end: @letters.size })
}

pub fn Spellings.append(edit self, more: Spellings) {
  for each in more.irregulars {
    @irregulars.push(Irregular { word: @forms.size + each.word, end: @letters.size + each.end })
  }

  @forms.extend(more.forms)
  @letters.extend(more.letters)
}

// Spells a text's words one after another.
pub type Speller {
  ids: [WordId],
  spellings: read Spellings,
  vocabulary: read Vocabulary,
  word: Size,
  next_irregular: Size,
}

pub fn Speller.new(
  ids: [WordId],
  spellings: Spellings,
  vocabulary: Vocabulary,
  first_word: Size,
) -> Speller {
  next_irregular = spellings.irregulars.partition_point(each => each.word < first_word)
  Speller { ids, spellings, vocabulary, word: first_word, next_irregular }
}

pub inline fn Speller.write_next(edit self, edit out: List<u8>) {
  form = @spellings.forms[@word]
  if form == irregular {
    start = if @next_irregular == 0 { 0 } else { @spellings.irregulars[@next_irregular - 1].end }
    out.extend(@spellings.letters[start..@spellings.irregulars[@next_irregular].end])
    @next_irregular += 1
  } else {
    key = @vocabulary.key(@ids[@word])
    out.put_le64(key.low ^ u64(form & capital))
    out.put_le64(key.high)
    out.truncate(out.size - max_key_size + (form & ~capital))
  }

  @word += 1
}

// Returns the next `count` words, with spaces between them.
pub fn Speller.join(take self, count: Size) -> Text {
  var out = List<u8>()
  for i in 0..count {
    if i > 0 { out.push(' ') }
    @write_next(edit out)
  }

  out.into_text() else panic("the words came from a text")
}
