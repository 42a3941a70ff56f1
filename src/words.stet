// Splits text into words, and decides which words match.
import masks
import unicode
import ./vocabulary { Key, Name, long_name, max_key_size }

// How to spell a word, given its key. It's the word's size, plus `capital` if its first letter is
// one and the rest is as in the key. Any other word is `irregular`.
pub type Shape = u8

pub const capital: Shape = 'a' - 'A'
pub const irregular: Shape = 0

// A word's place in a text, in bytes. `key` is `Key.too_long()` if `key_text` doesn't fit in one.
pub data Found { start: Size, end: Size, key: Key, shape: Shape }

// A word as claims see it. Which letters make a word, and which name they get, is only tested.
pub spec data Word { text: List<u8>, name: Name }

pub spec fn spells(key: Key, shape: Shape, letters: [u8]) -> Bool {
  letters.size == Int(shape & ~capital) <= max_key_size and every k, letter in letters {
    letter == key.byte(k) ^ if k == 0 { shape & capital } else { 0 }
  }
}

// The word's key and shape give back the very bytes that it was found in.
pub spec fn Found.is_in(self, text: [u8]) -> Bool {
  @start <= @end <= text.size
    and (@shape == irregular
      or (not @key.is_too_long() and spells(@key, @shape, text[@start..@end])))
}

pub spec fn are_in(found: [Found], text: Str) -> Bool {
  every word in found { word.is_in(text) }
}

// Returns the text of a key that's too long for a `Key`, and nothing for any other.
pub inline fn Found.long_key(self, text: Str) -> Text {
  if @key.is_too_long() { key_text(text[@start..@end]) } else { "" }
}

pub spec fn Found.name(self, long_key: [u8]) -> Name {
  if @key.is_too_long() { long_name(long_key) } else { @key.name() }
}

// Returns the line's next word, and moves `at` past it. Or moves `at` to the line's end.
pub inline fn next(text: Str, edit at: Size) -> Found? {
  claim if old at <= text.size { old at <= at <= text.size }
  claim if result is some(word) { word.is_in(text) }

  bytes = text.bytes
  while at < bytes.size {
    if could_start(bytes[at]) and word_at(text, at) is some(word) {
      at = word.end
      return word
    }

    if bytes[at] == '\n' { break }
    at += 1
  }

  none
}

// Returns the word at `start` and where its line ends, if it's a simple word that's last on the
// line.
pub inline fn last_on_line(bytes: [u8], start: Size) -> (Found, Size)? {
  claim if result is some((word, _)) { word.is_in(bytes) }

  word = try simple_word(bytes, start)
  line_end = word.end + Int(bytes[word.end] == '\r')
  if word.end > start and bytes[line_end] == '\n' { (word, line_end) } else { none }
}

// Passes `visit` each of a text's words. It looks for their starts 64 bytes at a time, so one word
// needn't wait for the end of the one before.
pub inline fn each_word(text: Str, visit: fn(Found)) {
  bytes = text.bytes
  var at: Size = 0, block: Size = 0, carry: u64 = 0
  while block + 64 <= bytes.size {
    window = bytes[block..][..64]
    simple = masks.bitmask_x64(k => is_simple(window[k]))
    var starts = (simple & ~((simple <<% 1) | carry)) | masks.bitmask_x64(k => window[k] >= 0xc0)
    carry = simple >> 63
    while starts != 0 {
      start = block + masks.first_set_bit(starts)
      starts = masks.clear_first_set_bit(starts)
      if start < at { continue }
      word = word_at(text, start) else continue
      visit(word)
      at = word.end
    }

    block += 64
  }

  for start in block..bytes.size {
    if start < at or not could_start(bytes[start]) { continue }
    word = word_at(text, start) else continue
    visit(word)
    at = word.end
  }
}

// Returns the word at a byte that could start one, if it does.
inline fn word_at(text: Str, start: Size) -> Found? {
  claim if result is some(word) { word.start == start and word.is_in(text) }

  if text[start] < 0x80 { return simple_word(text, start) else any_word(text, start) }
  char = char_at(text, start) else panic("a text has only whole characters")
  if is_letter_or_number(char) { any_word(text, start) } else { none }
}

inline fn could_start(byte: u8) -> Bool { is_simple(byte) | (byte >= 0xc0) }

inline fn is_simple(byte: u8) -> Bool { ((byte | capital) -% 'a' < 26) | (byte -% '0' < 10) }

// For each size, a key that has every bit of that many bytes set.
const byte_masks: List<Key> =
  List.filled_by(max_key_size + 1, size => { Key.of(List<u8>.filled(size, 0xff)) })

// Reads a short word of ASCII letters and digits, unless what comes next could be part of it.
inline fn simple_word(bytes: [u8], start: Size) -> Found? {
  claim if result is some(word) { word.start == start and word.is_in(bytes) }

  if bytes.size - start < max_key_size + 2 { return none }
  window = bytes[start..][..max_key_size + 2]
  size = (~masks.bitmask_x16(k => is_simple(window[k]))).trailing_zeros()
  if joins_to[window[size]] & joins_from[window[max(size - 1, 0)]] != 0 { return none }

  (key, shape) = key_and_shape(window.load_le64(0), window.load_le64(8), size)
  prove every k in 0..max_key_size {
    Key { low: window.load_le64(0), high: window.load_le64(8) }.byte(k) == window[k]
  }

  prove size < max_key_size or is_simple(window[15])
  Found { start, end: start + size, key, shape }
}

// Returns the key and the shape of a simple word, from the 16 bytes that it starts.
inline fn key_and_shape(low: u64, high: u64, size: Size) -> (Key, Shape) {
  require size <= max_key_size
  claim result.1 == irregular or Int(result.1 & ~capital) == size
  claim every k in 0..size {
    result.1 == irregular
      or Key { low, high }.byte(k) == result.0.byte(k) ^ if k == 0 { result.1 & capital } else { 0 }
  }

  claim if size < max_key_size or high >> 63 == 0 { not result.0.is_too_long() }

  // Digits already have the bit that makes a letter small.
  (mask, small) = (byte_masks[size], u64(capital) * 0x0101_0101_0101_0101)
  (low_capitals, high_capitals) = (~low & small & mask.low, ~high & small & mask.high)
  is_regular = (low_capitals & ~u64(capital)) | high_capitals == 0
  (
    Key { low: (low | small) & mask.low, high: (high | small) & mask.high },
    if is_regular { u8(size) | u8.wrap(low_capitals) } else { irregular },
  )
}

// A word may go on only if the entries here for the byte after it and for its last byte share a
// bit. One bit is for whatever it ends with, and the other for a digit.
const joins_to: [u8; 256] = byte_table(join_bits)
const joins_from: [u8; 256] = byte_table(digit_bits)

fn join_bits(byte: u8) -> u8 {
  if byte >= 0x80 or byte == '\'' or is_simple(byte) {
    1
  } else if byte is '.' | ',' {
    2
  } else {
    0
  }
}

fn digit_bits(byte: u8) -> u8 {
  if byte.is_digit() { 3 } else { 1 }
}

fn byte_table(entry: fn(u8) -> u8) -> [u8; 256] {
  var entries = [u8(0); 256]
  for byte in 0..256 { entries[byte] = entry(u8(byte)) }
  entries
}

fn any_word(text: Str, start: Size) -> Found {
  claim result.start == start and result.is_in(text)

  end = word_end(text, start, char_at(text, start) else panic("a word has a first character"))
  word_key = key_text(text[start..end])
  if word_key.size > max_key_size {
    return Found { start, end, key: Key.too_long(), shape: irregular }
  }

  prove word_key.bytes.get(15) != 0xff
  shape = if word_key == text[start..end] { u8(word_key.size) } else { irregular }
  Found { start, end, key: Key.of(word_key), shape }
}

fn word_end(text: Str, start: Size, first: Char) -> Size {
  proved require start + first.utf8_size() <= text.size
  claim start < result <= text.size

  var end = start + first.utf8_size(), previous = first
  while next_visible(text, end) is some((char, after)) {
    if not is_mark(char) {
      is_inside = can_join(previous, char)
        or (next_visible(text, after) is some((next, _)) and is_bridge(previous, char, next))
      if not is_inside { break }
      if is_letter_or_number(char) { previous = char }
    }

    end = after
  }

  end
}

// Returns the first character from `start` on that isn't invisible, and where it ends.
fn next_visible(text: Str, start: Size) -> (Char, Size)? {
  claim if result is some((_, end)) { start < end <= text.size }

  var end = start
  loop {
    char = try char_at(text, end)
    end += char.utf8_size()
    if not is_invisible(char) { return (char, end) }
  }
}

fn char_at(text: Str, at: Size) -> Char? { text.bytes.decode_char(at).map(((char, _)) => char) }

fn can_join(previous: Char, next: Char) -> Bool {
  is_letter_or_number(next) and not stands_alone(previous) and not stands_alone(next)
}

// Returns true for a character that's part of a word only between two others, as in don't or 1,000.
fn is_bridge(previous: Char, char: Char, next: Char) -> Bool {
  if char is '.' | ',' { return previous.is_digit() and next.is_digit() }
  is_apostrophe(char) and can_join(previous, next)
}

fn is_letter_or_number(char: Char) -> Bool {
  if Int(char) < 0x80 { return is_simple(u8(Int(char))) }
  not is_dash_or_quote(char) and unicode.category(char).label[0] is 'L' | 'N'
}

fn is_mark(char: Char) -> Bool {
  if Int(char) < 0x80 or is_dash_or_quote(char) { return false }

  // Unicode calls the half-width voicing marks letters, unlike their usual forms.
  unicode.category(char).label[0] == 'M' or char is 'ﾞ' | 'ﾟ'
}

// These are common enough in English to be worth knowing without Unicode's tables.
fn is_dash_or_quote(char: Char) -> Bool { char is '\u{2010}'..='\u{2027}' }

fn is_apostrophe(char: Char) -> Bool { char is '\'' | '\u{2019}' | '\u{2bc}' }

// These are soft hyphens, joiners, direction marks and the like. A zero-width space parts words.
fn is_invisible(char: Char) -> Bool {
  if Int(char) < 0x80 or is_dash_or_quote(char) or char == '\u{200b}' { return false }
  unicode.is_default_ignorable(char) and unicode.category(char) == :format
}

// Chinese and Japanese have no spaces, so each of their characters is taken as a word.
fn stands_alone(char: Char) -> Bool {
  if Int(char) < 0x80 { return false }
  match unicode.script(char) {
    :han | :hiragana | :katakana => true
    :common => lone_ranges.chunks(2).any(range => range[0] <= Int(char) <= range[1])
    else => false
  }
}

// The first and last code of each range that those scripts use. That takes in signs such as ー,
// which they share.
const lone_ranges: List<Int> = ["scx=Han", "scx=Hiragana", "scx=Katakana"].flat_map(name => {
  unicode.property_ranges(name) else panic("Unicode has that property")
})

// Returns a word without the differences that can't be heard. Two words match if their keys do.
pub fn key_text(word: Str) -> Text {
  var kept = audible(word)

  // A letter's plain form can have an apostrophe, as that of ŉ does.
  if not kept.is_ascii() {
    return unicode.nfkd(unicode.fold_full(audible(unicode.nfkd(kept))))
  }

  kept.lower_from(0)
  kept
}

fn audible(word: Str) -> Text {
  var kept = ""
  kept.reserve(word.size)
  for char in word.chars {
    is_silent = is_apostrophe(char)
      or char == ','
      or (Int(char) >= 0x80 and unicode.is_default_ignorable(char))
    if not is_silent { kept.push_char(char) }
  }

  kept
}
