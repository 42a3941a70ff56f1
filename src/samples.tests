// Makes books and transcripts that have all that the readers treat specially.
import random
import ./book as books
import ./plain_report { Inputs }
import ./plain_spoken
import ./transcript as transcripts
import ./vocabulary { Vocabulary }

const words: List<Text> = [
  "the",
  "The",
  "THE",
  "tHe",
  "cat",
  "Cat",
  "I",
  "a",
  "don't",
  "Don’t",
  "dont",
  "dogs'",
  "'tis",
  "1,000",
  "1000",
  "3.14",
  "7",
  "seven",
  "one",
  "thousand",
  "1905",
  "007",
  "２１",
  "twenty",
  "2nd",
  "fifteen15letter",
  "Sixteen16letters",
  "sixteen16letters",
  "seventeen17letter",
  "Seventeen17letter",
  "seventeen17lettex",
  "Zoë",
  "zoe\u{308}",
  "ﬁsh",
  "fish",
  "hip\u{ad}po",
  "hippo",
  "Привет",
  "привет",
  "здравствуйте",
  "小猫",
  "カー",
  "ガ",
  "ｶﾞ",
  "ŉ",
  "\u{2bc}",
  "@[`\{/:",
  "♪",
]

const marks: List<Text> = [
  ".",
  ",",
  "”",
  "“",
  "—",
  "-",
  "'",
  "’",
  "\u{301}",
  "\u{ad}",
  "\u{200b}",
  "\u{0}",
  "",
  "\t",
  "\r",
]

const tags: List<Text> = [
  "<sil>",
  "</s>",
  "[cat]",
  "[The cat]",
  "<7>",
  "<>",
  "[♪ 小猫]",
  "<a [cat>",
  "[a> cat]",
  "<<unk>",
  "[<unk>]",
  "<unknown>",
  "[ unk ]",
]

// Returns a line's text that has only tags, none of which is `unk`.
pub fn only_tags(edit rng: random.Rng) -> Text {
  List.filled_by(1 + rng.below(3), _ => copy pick(tags, edit rng)).join(" ".repeat(rng.below(2)))
}

const bracket_parts: List<Text> = ["<", ">", "[", "]", "<unk>", "[UNK]", "unk", " ", "'", "\u{301}"]

// Returns a line's text whose brackets may nest, cross or be left open.
pub fn with_brackets(edit rng: random.Rng) -> Text {
  var text = ""
  for _ in 0..rng.below(12) {
    text.add(pick(if rng.below(3) == 0 { words } else { bracket_parts }, edit rng))
  }

  text + pick(words, edit rng)
}

const odd_lines: List<Text> = ["", " \t", "\u{a0}", "\r", "9 9 ♪", "5 4 ♪", "6.5 2.0 [applause]"]

const bad_lines: List<Text> = [
  "cat",
  "1.0 2.0",
  "1.0 2.0 ",
  "1.0 2.0 \r",
  "2.5 1.5 a",
  "0.0 0.0 a",
  "1.0 2.0a b",
  "1.0 x.0 a",
  "1.0 x.0 <sil>",
  "2.5 1.5 <unk>",
  "1..0 2.0 a",
  ". . a",
  "1.0\u{c}2.0 a",
  "1.0 2.0 a 0.98",
  " 1 2\t<sil>\t1.0 \u{2028}",
  "1.0 2.0 a\r b",
  "1.0 2.0 \rb",
  "1.0 2.0 a\u{2028}3.0 4.0 b",
  "\u{feff}0.0 1.0 a",
]

fn pick(choices: [Text], edit rng: random.Rng) -> Str { choices[rng.below(choices.size)] }

fn word(edit rng: random.Rng) -> Text {
  if rng.below(4) > 0 {
    pick(words, edit rng)
  } else {
    pick(words, edit rng) + pick(marks, edit rng)
  }
}

pub fn book(size: Int, edit rng: random.Rng) -> Text {
  var text = ""
  for _ in 0..size {
    text.add(word(edit rng))
    text.add(match rng.below(8) {
      0 => ""
      1 => "\n"
      else => " "
    })
  }

  text
}

fn seconds(millis: Int, edit rng: random.Rng) -> Text {
  (whole, part) = (millis / 1000, (millis % 1000).zero_pad(3))
  match rng.below(16) {
    0 => "{millis}e-3"
    1 => "{whole}.{part}4"
    2 => "0{whole}.{part}"
    3..=6 => "{whole}.{part.trim_end_chars("0")}".trim_suffix(".")
    else => "{whole}.{part}"
  }
}

// No line is one that's refused, unless `bad_odds` is given. Then about one in that many is.
pub fn transcript(size: Int, edit rng: random.Rng, bad_odds: Int? = none) -> Text {
  var text = "\u{feff}".repeat(rng.below(6) / 4 * (1 + rng.below(2)))
  var now = max(Int(10).pow(rng.below(14)) - 2000, 0)
  line_end = if rng.below(4) == 0 { "\r\n" } else { "\n" }
  for _ in 0..size {
    now += rng.below(9) * Int(10).pow(rng.below(5))
    (start, end) = (seconds(now, edit rng), seconds(now + rng.below(900), edit rng))
    text.add(match rng.below(16) {
      _ if bad_odds is some(odds) and rng.below(odds) == 0 => pick(bad_lines, edit rng)
      0 => pick(odd_lines, edit rng)
      1 => " {start}  {end} \t{word(edit rng)} "
      2 => "{start}\t{end}\t{word(edit rng)}"
      3 => "{start} {end} {word(edit rng).trim_suffix("\r")} {word(edit rng)}"
      4 => "{start} {end} {only_tags(edit rng)}"
      5 => "{start} {end} {with_brackets(edit rng)}"
      else => "{start} {end} {word(edit rng)}"
    })

    text.add(line_end)
  }

  if rng.below(2) == 0 { text.trim_suffix(line_end) } else { text }
}

// Returns a book and a transcript that have fewer words and lines than the limit, with no options.
pub fn inputs(edit rng: random.Rng, size_limit: Int = 30) -> Inputs {
  Inputs {
    book: book(rng.below(size_limit), edit rng),
    heard: transcript(rng.below(size_limit), edit rng),
  }
}

const odd_entries: List<Text> = [
  "", " \t", "=", "cat", "a = b = c", "Oh = o", "one = won", "7 = seven", "I = one", "a = 1,000",
  "# cat = the", "cat = the // a", "cat / = / the",
]

// Many of these lists have a bad line.
pub fn spoken_list(size: Int, edit rng: random.Rng) -> Text {
  var text = "\u{feff}".repeat(rng.below(2))
  for _ in 0..size {
    text.add(match rng.below(4) {
      0 => pick(odd_entries, edit rng)
      else => "{word(edit rng)} = {book(1 + rng.below(3), edit rng).replace("\n", " ")}"
    })

    text.add(if rng.below(4) == 0 { "\r\n" } else { "\n" })
  }

  text
}

pub fn good_spoken_list(with_numbers: Bool, edit rng: random.Rng) -> Text {
  var text = ""
  for line in spoken_list(rng.below(12), edit rng).lines() {
    longer = "{text}{line}\n"
    if plain_spoken.bad_lines(longer, with_numbers).is_empty() { text = longer }
  }

  text
}

// Cuts a text as chunks.stet does, and passes on each chunk and its offset.
fn each_chunk<E>(text: Str, size: Size, ends: AsciiSet, visit: fn(Str, Size) fails E) {
  var start: Size = 0
  while start < text.size {
    from = min(start + size, text.size)
    end = min(from + text.bytes[from..].find_in_or_end(ends) + 1, text.size)
    visit(text[start..end], start)
    start = end
  }
}

pub fn book_of(
  text: Str,
  chunk_size: Size = 1000,
  sample: Str = "",
  known: Vocabulary = Vocabulary.new(),
) -> books.Book {
  common = books.common_words(sample, known)
  var whole = books.Book.new(common)
  each_chunk(text, chunk_size, books.chunk_ends, (chunk, offset) => {
    whole.add(books.scan(chunk, offset, common), 1)
  })

  whole
}

pub fn transcript_of(
  text: Str,
  vocabulary: Vocabulary,
  chunk_size: Size = 1000,
) -> transcripts.Transcript {
  var whole = transcripts.Lines.new()
  each_chunk(text, chunk_size, transcripts.chunk_ends, (chunk, offset) => {
    whole.add(transcripts.scan(chunk, offset, vocabulary), 1)
  })

  whole.finish()
}
