// Plain and slow readers of the two files, for the fast ones to be compared with.
import unicode
import ./alignment { WordId }
import ./line_rules { Problem }
import ./span { Millis, Span, max_millis }
import ./transcript { BadLine }

// `offset` counts bytes from 0, and `line` counts from 1.
pub data Word { text: Str, offset: Size, line: Size }

pub fn split(text: Str) -> List<Word> {
  chars = unicode.char_indices(text).filter(((_, char)) => not is_invisible(char))
  var words = List<Word>(), previous: Char? = none, line: Size = 1
  for i, (offset, char) in chars {
    end = offset + char.utf8_size()
    if previous is some(letter) and goes_on(letter, char, chars.get(i + 1)?.1) {
      word = words.pop() else panic("the previous letter is in a word")
      words.push(Word { ..word, text: text[word.offset..end] })
    } else if is_letter_or_number(char) {
      words.push(Word { text: text[offset..end], offset, line })
    } else {
      previous = none
    }

    if is_letter_or_number(char) { previous = char }
    if char == '\n' { line += 1 }
  }

  words
}

// `previous` is the word's last letter or number so far.
fn goes_on(previous: Char, char: Char, next: Char?) -> Bool {
  is_mark(char)
    or can_join(previous, char)
    or (next is some(following) and is_bridge(previous, char, following))
}

fn can_join(previous: Char, next: Char) -> Bool {
  is_letter_or_number(next) and not stands_alone(previous) and not stands_alone(next)
}

// Returns true for a character that's part of a word only between two others, as in don't or 1,000.
fn is_bridge(previous: Char, char: Char, next: Char) -> Bool {
  if char is '.' | ',' { return previous.is_digit() and next.is_digit() }
  is_apostrophe(char) and can_join(previous, next)
}

fn is_letter_or_number(char: Char) -> Bool { unicode.category(char).label[0] is 'L' | 'N' }

fn is_mark(char: Char) -> Bool { unicode.category(char).label[0] == 'M' or char is 'ﾞ' | 'ﾟ' }

fn is_apostrophe(char: Char) -> Bool { char is '\'' | '\u{2019}' | '\u{2bc}' }

// A zero-width space parts words.
fn is_invisible(char: Char) -> Bool {
  unicode.category(char) == :format and unicode.is_default_ignorable(char) and char != '\u{200b}'
}

// Chinese and Japanese have no spaces, so each of their characters is taken as a word.
fn stands_alone(char: Char) -> Bool {
  ranges_of_lone_scripts.chunks(2).any(range => range[0] <= Int(char) <= range[1])
}

const ranges_of_lone_scripts: List<Int> = ranges("Han") + ranges("Hiragana") + ranges("Katakana")

fn ranges(script: Str) -> List<Int> {
  unicode.property_ranges("scx={script}") else panic("Unicode has that script")
}

// Returns a word without the differences that can't be heard. Two words match if their keys do.
pub fn key(word: Str) -> Text {
  var kept = ""
  for char in unicode.nfkd(word).chars {
    is_silent = is_apostrophe(char) or char == ',' or unicode.is_default_ignorable(char)
    if not is_silent { kept.push_char(char) }
  }

  if kept.is_ascii() { return kept.lower_ascii() }
  unicode.nfkd(unicode.fold_full(unicode.nfkd(kept)))
}

// Heard words that aren't in the book share this id, since they're only compared with the book's.
const not_in_book: WordId = 0

// Returns an id for each book word and each heard word.
pub fn number(book: [Str], heard: [Str]) -> (List<WordId>, List<WordId>) {
  var ids = Map<Text, WordId>()
  book_ids = book.map(word => {
    unused = WordId(ids.size + 1)
    ids.get_or_insert(key(word), unused)
  })

  (book_ids, heard.map(word => ids.get(key(word)) else not_in_book))
}

pub data Transcript { words: List<Str>, spans: List<Span> }

data Entry { span: Span, words: List<Str> }

pub fn parse(text: Str) -> Transcript {
  entries = parse_entries(text)
  var heard = List<Str>(), spans = List<Span>()
  for i, entry in entries {
    // Recognizers let words overlap a little, but only one can be highlighted.
    var end = entry.span.end
    if entries.get(i + 1) is some(next) { end = min(end, next.span.start) }
    spans.append(Span { start: entry.span.start, end }.divide(entry.words.size))
    heard.extend(entry.words)
  }

  Transcript { words: heard, spans }
}

fn parse_entries(text: Str) -> List<Entry> {
  var entries = List<Entry>()
  for index, line in text.trim_prefix("\u{feff}").lines() {
    if line.is_blank() { continue }
    parsed = parse_entry(line) catch problem { fail BadLine { line: index + 1, problem } }
    entry = parsed else continue
    if entries.last() is some(last) and entry.span.start < last.span.start {
      fail BadLine { line: index + 1, problem: :starts_early }
    }

    entries.push(entry)
  }

  entries
}

// Returns none for a line that has no word.
fn parse_entry(line: Str) -> Entry? {
  (start_field, after_start) = cut_field(line.trim())
  (end_field, said) = cut_field(after_start)
  (start, end) = (parse_time(start_field), parse_time(end_field))
  for line_end in other_line_ends {
    (_, after) = said.cut_text(line_end)
    if not unicode.trim(after else "").is_empty() { fail Problem.odd_line_end }
  }

  fields = line.split_in(blank).map(field => without_line_ends(field)).filter(field => field != "")
  if fields.size == 4 and is_from_0_to_1(fields[3]) { fail Problem.confidence }
  heard = between_tags(said).flat_map(part => split(part).map(word => word.text))
  if heard.is_empty() { return none }
  if end < start { fail Problem.ends_early }
  Entry { span: Span { start, end }, words: heard }
}

fn without_line_ends(field: Str) -> Str {
  unicode.split_suffix_where(field, char => other_line_ends.has("{char}")).0
}

fn is_from_0_to_1(field: Str) -> Bool {
  [whole, places] = field.split('.').list() else return false
  one = "1".pad_start(whole.size, '0') + "." + "0".repeat(places.size)
  [whole, places].all(part => part != "" and part.chars.all(char => char.is_digit()))
    and field <= one
}

// Returns the parts of a line's text that its tags leave. An `unk` stays in.
fn between_tags(said: Str) -> List<Str> {
  var parts = List<Str>(), from: Size = 0, at: Size = 0
  while at < said.size {
    closer = match said[at] {
      '<' => said.bytes[at..].find('>')
      '[' => said.bytes[at..].find(']')
      else => none
    }

    end = at + (closer else 0) + 1
    if closer is not none and said[at + 1..end - 1].lower_ascii() != "unk" {
      parts.push(said[from..at])
      from = end
    }

    at = end
  }

  parts + [said[from..]]
}

const other_line_ends: List<Text> = ["\r", "\u{b}", "\u{c}", "\u{85}", "\u{2028}", "\u{2029}"]

const blank = ascii_set(" \t")

fn cut_field(line: Str) -> (Str, Str) {
  end = line.find_in(blank) else fail Problem.missing_field
  (line[..end], line[end..].trim_start_chars(blank))
}

fn parse_time(field: Str) -> Millis {
  seconds = field.to_float() else fail Problem.bad_time
  if seconds < 0.0 { fail Problem.bad_time }
  (seconds * 1000.0).round().to_int(0, max_millis) else fail Problem.bad_time
}
