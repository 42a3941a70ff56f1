import random
import ./plain_input
import ./samples

fn split(text: Str) -> List<Found> {
  var found = List<Found>(), at: Size = 0
  while next_on_any_line(text, edit at) is some(word) { found.push(word) }
  found
}

fn pieces(text: Str) -> Text {
  split(text).map(word => text[word.start..word.end]).join("|")
}

fn number(book_words: [Str], heard_words: [Str]) -> (List<u32>, List<u32>) {
  book = samples.book_of(book_words.join(" "))
  heard = samples.transcript_of("0 1 {heard_words.join(" ")}", book.vocabulary) catch _ {
    panic("the line is valid")
  }

  (book.ids, heard.ids)
}

test pieces {
  ""                                    => ""
  " ... * -- "                          => ""
  "\"Stop!\" said Mr. Fox."             => "Stop|said|Mr|Fox"
  "'Don't,' the dogs' owner’s son said" => "Don't|the|dogs|owner’s|son|said"
  "ice-cream—and _cake_"                => "ice|cream|and|cake"
  "1,000 or 3.14, then 2.So"            => "1,000|or|3.14|then|2|So"
  "\u{feff}cafe\u{301} hip\u{ad}po \u{2764}\u{fe0f}" => "cafe\u{301}|hip\u{ad}po"
  "a\u{200b}b c\u{ad} \u{ad}d"          => "a|b|c|d"
  "Привет, नमस्ते"                        => "Привет|नमस्ते"
  "コーヒー2杯"                         => "コ|ー|ヒ|ー|2|杯"
  "小猫ok了。ねこ"                      => "小|猫|ok|了|ね|こ"
}

test "the words are in order, and no letter or digit is outside them" (text: Text) {
  var at = 0
  for word in split(text) {
    expect at <= word.start < word.end
    expect not has_letter_or_digit(text[at..word.start])
    at = word.end
  }

  expect not has_letter_or_digit(text[at..])
}

fn has_letter_or_digit(text: Str) -> Bool {
  text.char_list().any(char => unicode.is_letter(char) or unicode.is_digit(char))
}

fn matches(book_word: Str, heard_word: Str) -> Bool {
  (book, heard) = number([book_word], [heard_word])
  book == heard
}

test matches {
  "The", "the"           => true
  "Don’t", "don't"       => true
  "dog's", "dogs"        => true
  "1,000", "1000"        => true
  "Café", "cafe\u{301}"  => true
  "ﬁsh", "FISH"          => true
  "Straße", "STRASSE"    => true
  "hip\u{ad}po", "hippo" => true
  "ｶﾞ", "ガ"             => true
  "ŉ", "ʼn"              => true
  "cat", "cap"           => false
  "3.14", "314"          => false
  "año", "ano"           => false
}

test "an invisible joiner doesn't split a word, whatever is next to it" {
  word = each("র\u{200d}\u{9cd}যাব", "l’\u{ad}eau", "hip\u{ad}\u{ad}po", "hip\u{feff}po")
  expect pieces(word) == word
}

fn keys(text: Str) -> List<Text> {
  split(text).map(word => key_text(text[word.start..word.end]))
}

// These take no room on the page, and Unicode's rules never break a word at one.
const invisible = "\u{ad}\u{180e}\u{200c}\u{200d}\u{200e}\u{200f}\u{2060}\u{2066}\u{feff}"

test "invisible characters change no word, wherever they are" (seed: u64) {
  var rng = random.new(seed), sprinkled = ""
  (text, choices) = (samples.book(20, edit rng), invisible.char_list())
  for char in text.chars {
    while rng.below(4) == 0 { sprinkled.push_char(choices[rng.below(choices.size)]) }
    sprinkled.push_char(char)
  }

  expect keys(sprinkled) == keys(text)
}

fn chars_with(property: Str) -> List<Char> {
  ranges = unicode.property_ranges(property) else panic("Unicode has that property")
  var chars = List<Char>()
  for range in ranges.chunks(2) {
    for code in range[0]..=range[1] { chars.push(Char.of(u32(code)) else panic("it's assigned")) }
  }

  chars
}

test "each letter that Chinese or Japanese is written with is a word" {
  set_time_limit(120s)
  for char in chars_with(each("scx=Han", "scx=Hiragana", "scx=Katakana")) {
    if char is 'ﾞ' | 'ﾟ' { continue }  // These are marks, which go with the letter before them.
    if unicode.is_letter(char) { expect pieces("a{char}{char}2") == "a|{char}|{char}|2" }
  }
}

test "a letter's Unicode form changes no word" {
  set_time_limit(120s)
  for char in chars_with("Changes_When_NFKC_Casefolded") {
    text = "a{char}b"
    plain = unicode.nfkd(text)

    // Some stand for punctuation too, and these two for a pair of Japanese words.
    is_word = unicode.is_letter(char)
      and plain.chars.all(part => unicode.category(part).label[0] is 'L' | 'M')
    if is_word and char is not 'ゟ' | 'ヿ' { expect keys(text) == keys(plain) }
  }
}

test "ids count the book's distinct words" {
  expect number(["a", "b", "A"], ["b", "x", "y", "a"]) == ([1, 2, 1], [2, 0, 0, 1])
}

fn next_on_any_line(text: Str, edit at: Size) -> Found? {
  while at < text.size {
    if next(text, edit at) is some(word) { return word }
    at += 1
  }

  none
}

fn check_against_plain(text: Str) {
  var at: Size = 0
  for plain in plain_input.split(text) {
    word = next_on_any_line(text, edit at) else panic("a word is missing")
    expect word.start == plain.offset and text[word.start..word.end] == plain.text
    key = plain_input.key(plain.text)
    expect key_text(plain.text) == key
    expect word.key == if key.size > max_key_size { Key.too_long() } else { Key.of(key) }
  }

  expect next_on_any_line(text, edit at) is none
  var visited = List<Found>()
  each_word(text, word => visited.push(word))
  expect visited == split(text)
}

test "it finds the words and keys that the plain version does" (seed: u64, text: Text) {
  var rng = random.new(seed)
  check_against_plain(samples.book(40, edit rng) + text + samples.book(5, edit rng))
}

test "each character that has a shortcut is treated as in the plain version" {
  char = Char.of(u32(each(0..0x100) + each(0, 0x2000))) else panic("it's a character")
  check_against_plain("a{char}b 1{char}2 {char}c 3{char} and then enough for a whole window")
}
