// Splits text into words, and decides which words match.
import unicode
import ./alignment { WordId }

// `offset` counts bytes from 0, and `line` counts from 1.
pub data Word { text: Str, offset: Size, line: Size }

pub fn split(text: Str) -> List<Word> {
  var words = List<Word>(), at: Size = 0, line: Size = 1
  while char_at(text, at) is some(char) {
    if is_letter_or_number(char) {
      end = word_end(text, at, char)
      words.push(Word { text: text[at..end], offset: at, line })
      at = end
    } else {
      if char == '\n' { line += 1 }
      at += char.utf8_size()
    }
  }

  words
}

fn word_end(text: Str, start: Size, first: Char) -> Size {
  var end = start + first.utf8_size(), previous = first
  while char_at(text, end) is some(char) {
    after = end + char.utf8_size()
    if not is_mark(char) {
      is_inside = can_join(previous, char)
        or (char_at(text, after) is some(next) and is_bridge(previous, char, next))
      if not is_inside { break }
      if is_letter_or_number(char) { previous = char }
    }

    end = after
  }

  end
}

fn char_at(text: Str, at: Size) -> Char? { text.bytes.decode_char(at).map(((char, _)) => char) }

fn can_join(previous: Char, next: Char) -> Bool {
  is_letter_or_number(next) and not stands_alone(previous) and not stands_alone(next)
}

// Returns true for a character that's part of a word only between two others, as in don't or 1,000.
fn is_bridge(previous: Char, char: Char, next: Char) -> Bool {
  if char is '.' | ',' { return previous.is_digit() and next.is_digit() }
  (is_apostrophe(char) or is_invisible_joiner(char)) and can_join(previous, next)
}

fn is_letter_or_number(char: Char) -> Bool { unicode.category(char).label[0] is 'L' | 'N' }

fn is_mark(char: Char) -> Bool { unicode.category(char).label[0] == 'M' }

fn is_apostrophe(char: Char) -> Bool { char is '\'' | '\u{2019}' | '\u{2bc}' }

// These are the soft hyphen, the zero-width non-joiner and joiner, and the word joiner.
fn is_invisible_joiner(char: Char) -> Bool {
  char is '\u{ad}' | '\u{200c}' | '\u{200d}' | '\u{2060}'
}

// Chinese and Japanese have no spaces, so each of their characters is taken as a word.
fn stands_alone(char: Char) -> Bool { unicode.script(char) is :han | :hiragana | :katakana }

// Returns a word without the differences that can't be heard. Two words match if their keys do.
fn key(word: Str) -> Text {
  var kept = ""
  for char in word.chars {
    is_silent = is_apostrophe(char) or char == ',' or unicode.is_default_ignorable(char)
    if not is_silent { kept.push_char(char) }
  }

  if kept.is_ascii() { return kept.lower_ascii() }
  unicode.nfkd(unicode.fold_full(unicode.nfkd(kept)))
}

// Heard words that aren't in the book share this id, since they're only compared with the book's.
const not_in_book: WordId = 0

// Returns an id for each book word and each heard word.
pub fn number(book: [Str], heard: [Str]) -> (List<WordId>, List<WordId>) {
  var ids = Map<Text, WordId>()
  book_ids = book.map(word => {
    unused = WordId(ids.size + 1)
    ids.get_or_insert(key(word), unused)
  })

  (book_ids, heard.map(word => ids.get(key(word)) else not_in_book))
}
