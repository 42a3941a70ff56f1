import random
import ./forms
import ./plain_report
import ./plain_spoken
import ./printed
import ./samples
import ./span { Millis }

fn text_of(
  book_text: Str,
  heard: Str,
  part_size: Size = usual_part_size,
  list: Str = "",
  with_numbers: Bool = false,
  min_highlight: MinHighlight = 0,
) -> Text {
  all = forms.parse(list, with_numbers)
  book = samples.book_of(book_text, known: all.vocabulary)
  narration = samples.transcript_of(heard, book.vocabulary)
  report = Report {
    whole: aligned_book.build(book, narration, all, 2),
    min_passage: 1,
    min_highlight,
  }

  parts = report.parts(part_size)
  var text = parts.flat_map(((first, end)) => report.words(first, end))
  listed = parts.flat_map(((first, end)) => report.passages(first, end))
  write_ending(listed, piece => text.extend(piece))
  text.utf8_lossy()
}

fn decoded(book: Str, heard: Str) -> printed.Report { printed.decode(text_of(book, heard)) }

fn report_on(book: Str, heard: Str) -> List<(Size, Size, Millis, Millis)> {
  decoded(book, heard).passages.map(passage => {
    (passage.line, passage.first_word, passage.start_ms, passage.end_ms)
  })
}

test "a passage at either end reaches to that end of the recording" {
  expect report_on("\na", "1 2 hello\n3 4 a") == [(2, 0, 0, 3000)]
  expect report_on("\na", "1 2 a\n3 4 goodbye") == [(2, 1, 2000, 4000)]
  expect report_on("", "1 2 a") == [(1, 0, 0, 2000)]
  expect report_on("a", "") == [(1, 0, 0, 0)]
}

table Spelling | written: Str | said: Str {
  cat          | "Cat,"       | "cat"
  dog          | "“dog’s”"    | "dogs"
  owl          | "OWL\n"      | "owl"
}

// Transcript lines may overlap, start together, or last no time.
data Line { spelling: Spelling, delay: u8, length: u8 }

test "from text to report, a word is estimated unless it was said at that time" (
  book: List<Spelling>,
  lines: List<Line>,
) {
  var heard = "", now = 0, starts = Set<(Spelling, Int)>()
  for line in lines {
    now += line.delay
    heard.add("{now} {now + line.length} {line.spelling.said}\n")
    starts.add((line.spelling, 1000 * now))
  }

  text = book.map(spelling => spelling.written).join(" ")
  timed = decoded(text, heard).words
  expect timed.size == book.size
  for i, word in timed {
    expect book[i].written.contains(word.text)
    expect word.estimated or starts.has((book[i], word.start_ms))
  }
}

test "the parts make up the plain version's report, whatever their size" (seed: u64, size: u8) {
  var rng = random.new(seed)
  book = samples.book(rng.below(60), edit rng)
  heard = samples.transcript(rng.below(60), edit rng)
  expect text_of(book, heard, size % 40 + 1) == plain_report.report(book, heard, 1)
}

test "with any list, the parts make up the plain version's report" (
  seed: u64,
  size: u8,
  with_numbers: Bool,
) {
  var rng = random.new(seed)
  list = samples.good_spoken_list(with_numbers, edit rng)
  book = samples.book(rng.below(30), edit rng)
  heard = samples.transcript(rng.below(30), edit rng)
  expect text_of(book, heard, size % 20 + 1, list, with_numbers)
    == plain_report.report(book, heard, 1, list, with_numbers)
}

const short_list = "Mr = mister\nOK = o k"
const with_forms: List<Text> = ["Mr", "OK", "o", "1", "21", "105", "121", "1905", "one", "and"]

// Returns a book, and a line for each heard word. A word may be heard as written or as spoken, and
// words are dropped or added, even inside a form.
fn reading_with_forms(edit rng: random.Rng) -> (List<Text>, Text) {
  var book = List<Text>(), heard = List<Text>(), lines = ""
  for _ in 0..rng.below(14) {
    word = with_forms[rng.below(with_forms.size)]
    book.push(word)
    said = if rng.below(3) == 0 { [word] } else { plain_spoken.say(word, short_list, true) }
    for part in said {
      if rng.below(8) == 0 { heard.push(with_forms[rng.below(with_forms.size)]) }
      if rng.below(8) > 0 { heard.push(part) }
    }
  }

  for i, word in heard { lines.add("{i} {i}.701 {word}\n") }
  (book, lines)
}

test "slips inside spoken forms give the plain version's report" (seed: u64, size: u8) {
  var rng = random.new(seed)
  (book, heard) = reading_with_forms(edit rng)
  expect text_of(book.join("\n"), heard, size % 8 + 1, short_list, true)
    == plain_report.report(book.join("\n"), heard, 1, short_list, true)
}

test "a word is estimated unless all of its form was heard, unbroken, at that time" (seed: u64) {
  var rng = random.new(seed), said = List<(Text, Int, Int)>(), now = 0
  (book, heard) = reading_with_forms(edit rng)
  for i, line in heard.lines() {
    form = plain_spoken.say(line.cut_last(' ').1 else "", short_list, true)
    for k, key in form {
      said.push((key, 1000 * i + 701 * k / form.size, 1000 * i + 701 * (k + 1) / form.size))
    }
  }

  timed = printed.decode(text_of(book.join(" "), heard, 3, short_list, true)).words
  expect timed.map(word => word.text) == book
  for word in timed {
    expect now <= word.start_ms <= word.end_ms
    now = word.end_ms
    if word.estimated { continue }
    during = said.filter(((_, start, end)) => start < word.end_ms and word.start_ms < end)
    expect during.map(((key, _, _)) => key) == plain_spoken.say(word.text, short_list, true)
    expect during[0].1 == word.start_ms and during[during.size - 1].2 == word.end_ms
  }
}

test "a number that's heard as another is estimated" (written: u8, said: u8) {
  heard = "0 1 he had\n1 2 {said}\n2 3 fat sheep"
  text = text_of("He had {written} fat sheep.", heard, with_numbers: true)
  expect printed.decode(text).words[2].estimated == (written != said)
}

fn passages_with_numbers(book: Str, said: Str) -> List<(Size, Size, Text, Text)> {
  printed.decode(text_of(book, "0 9 {said}", with_numbers: true)).passages.map(found => {
    (found.first_word, found.word_count, found.book, found.heard)
  })
}

test "two passages may share a word" {
  said = "nine hundred and ninety nine thousand nine hundred and ninety nine"
  expect passages_with_numbers("999,999", said)
    == [(0, 1, "999,999", "and"), (0, 1, "999,999", "and")]
}

test "a skip inside a heard number takes in that number" {
  expect passages_with_numbers("one hundred and five geese", "105 geese") == [(2, 1, "and", "105")]
}

test "with short words held, the parts make up the plain version's report" (
  seed: u64,
  size: u8,
  least: MinHighlight,
  with_numbers: Bool,
) {
  var rng = random.new(seed)
  book = samples.book(rng.below(30), edit rng)
  heard = samples.transcript(rng.below(30), edit rng)
  expect text_of(book, heard, size % 8 + 1, "", with_numbers, least)
    == plain_report.report(book, heard, 1, "", with_numbers, least)
}

test "holding words changes nothing but their ends, and no two are lit at once" (
  seed: u64,
  size: u8,
  least: MinHighlight,
) {
  var rng = random.new(seed)
  (words, heard) = reading_with_forms(edit rng)
  book = words.join("\n")
  text = text_of(book, heard, size % 8 + 1, short_list, true, least)
  expect text == plain_report.report(book, heard, 1, short_list, true, least)

  held = printed.decode(text)
  unheld = printed.decode(text_of(book, heard, usual_part_size, short_list, true))
  expect held.score == unheld.score and held.passages == unheld.passages
  expect held.words.size == unheld.words.size
  recording_end = max(1000 * (heard.lines().size - 1) + 701, 0)
  for i, word in held.words {
    expect printed.Word { ..word, end_ms: unheld.words[i].end_ms } == unheld.words[i]
    expect unheld.words[i].end_ms
      <= word.end_ms
      <= (held.words.get(i + 1)?.start_ms else recording_end)
  }
}

test "a line with no word changes nothing, wherever it's added and whatever its times" (
  seed: u64,
  start: u16,
  end: u16,
  with_numbers: Bool,
) {
  var rng = random.new(seed)
  book = samples.book(rng.below(30), edit rng)
  heard = samples.transcript(rng.below(30), edit rng).replace("\u{feff}", "")
  var lines = heard.split('\n').map(line => copy line)
  tags = samples.only_tags(edit rng)
  said = each(tags, "♪", "... {tags}")
  lines.insert(rng.below(lines.size + 1), "{start}.0 {end}.0 {said}")
  expect text_of(book, lines.join("\n"), 8, "", with_numbers, 10_000)
    == text_of(book, heard, 8, "", with_numbers, 10_000)
}
