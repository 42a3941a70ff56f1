import random
import ./forms
import ./plain_report { Inputs }
import ./plain_spoken
import ./printed
import ./samples
import ./span { Millis }

// Makes the report in parts of so many words, and joins them.
fn text_of(inputs: Inputs, part_size: Size = usual_part_size) -> Text {
  all = forms.parse(inputs.list, inputs.with_numbers)
  book = samples.book_of(inputs.book, known: all.vocabulary)
  narration = samples.transcript_of(inputs.heard, book.vocabulary)
  whole = aligned_book.build(book, narration, all, threads: 2)
  report = Report { whole, min_passage: 1, min_highlight: inputs.min_highlight }
  parts = report.parts(part_size)
  var text = parts.flat_map(((first, end)) => report.words(first, end))
  listed = parts.flat_map(((first, end)) => report.passages(first, end))
  write_ending(listed, piece => text.extend(piece))
  text.utf8_lossy()
}

fn decoded(inputs: Inputs) -> printed.Report { printed.decode(text_of(inputs)) }

fn report_on(book: Str, heard: Str) -> List<(Size, Size, Millis, Millis)> {
  decoded(Inputs { book, heard }).passages.map(passage => {
    (passage.line, passage.first_word, passage.start_ms, passage.end_ms)
  })
}

test "a passage at either end reaches to that end of the recording" {
  expect report_on("\na", "1 2 hello\n3 4 a") == [(2, 0, 0, 3000)]
  expect report_on("\na", "1 2 a\n3 4 goodbye") == [(2, 1, 2000, 4000)]
  expect report_on("", "1 2 a") == [(1, 0, 0, 2000)]
  expect report_on("a", "") == [(1, 0, 0, 0)]
}

table Spelling | written: Str | said: Str {
  cat          | "Cat,"       | "cat"
  dog          | "“dog’s”"    | "dogs"
  owl          | "OWL\n"      | "owl"
}

// Transcript lines may overlap, start together, or last no time.
data Line { spelling: Spelling, delay: u8, length: u8 }

test "from text to report, a word is estimated unless it was said at that time" (
  book: List<Spelling>,
  lines: List<Line>,
) {
  var heard = "", now = 0, starts = Set<(Spelling, Int)>()
  for line in lines {
    now += line.delay
    heard.add("{now} {now + line.length} {line.spelling.said}\n")
    starts.add((line.spelling, 1000 * now))
  }

  text = book.map(spelling => spelling.written).join(" ")
  timed = decoded(Inputs { book: text, heard }).words
  expect timed.size == book.size
  for i, word in timed {
    expect book[i].written.contains(word.text)
    expect word.estimated or starts.has((book[i], word.start_ms))
  }
}

fn check_parts(inputs: Inputs, part_size: Size) {
  expect text_of(inputs, part_size) == plain_report.report(inputs)
}

// Each kind of option has its own test, since one test of them all would get far fewer runs.
test "the report is the plain version's, whatever the size of its parts" (seed: u64, size: u8) {
  var rng = random.new(seed)
  check_parts(samples.inputs(edit rng, size_limit: 60), part_size: size % 40 + 1)
}

test "the report is the plain version's with any list" (seed: u64, size: u8, with_numbers: Bool) {
  var rng = random.new(seed)
  list = samples.good_spoken_list(with_numbers, edit rng)
  inputs = Inputs { ..samples.inputs(edit rng), list, with_numbers }
  check_parts(inputs, part_size: size % 20 + 1)
}

test "the report is the plain version's with short words held" (
  seed: u64,
  size: u8,
  min_highlight: MinHighlight,
  with_numbers: Bool,
) {
  var rng = random.new(seed)
  inputs = Inputs { ..samples.inputs(edit rng), with_numbers, min_highlight }
  check_parts(inputs, part_size: size % 8 + 1)
}

const short_list = "Mr = mister\nOK = o k"
const with_forms: List<Text> = ["Mr", "OK", "o", "1", "21", "105", "121", "1905", "one", "and"]

fn spoken_keys(word: Str) -> List<Text> { plain_spoken.say(word, short_list, with_numbers: true) }

// Returns a book and a transcript that each have a line for each word. A word may be heard as
// written or as spoken, and words are dropped or added, even inside a form.
fn reading_with_forms(edit rng: random.Rng) -> Inputs {
  var book = List<Text>(), heard = List<Text>(), lines = ""
  for _ in 0..rng.below(14) {
    word = with_forms[rng.below(with_forms.size)]
    book.push(word)
    said = if rng.below(3) == 0 { [word] } else { spoken_keys(word) }
    for part in said {
      if rng.below(8) == 0 { heard.push(with_forms[rng.below(with_forms.size)]) }
      if rng.below(8) > 0 { heard.push(part) }
    }
  }

  for i, word in heard { lines.add("{i} {i}.701 {word}\n") }
  Inputs { book: book.join("\n"), heard: lines, list: short_list, with_numbers: true }
}

test "slips inside spoken forms give the plain version's report" (seed: u64, size: u8) {
  var rng = random.new(seed)
  check_parts(reading_with_forms(edit rng), part_size: size % 8 + 1)
}

test "a word is estimated unless all of its form was heard, unbroken, at that time" (seed: u64) {
  var rng = random.new(seed), said = List<(Text, Int, Int)>(), now = 0
  inputs = reading_with_forms(edit rng)
  for i, line in inputs.heard.lines() {
    form = spoken_keys(line.cut_last(' ').1 else "")
    for k, key in form {
      said.push((key, 1000 * i + 701 * k / form.size, 1000 * i + 701 * (k + 1) / form.size))
    }
  }

  timed = printed.decode(text_of(inputs, part_size: 3)).words
  expect timed.map(word => word.text[..]) == inputs.book.lines()
  for word in timed {
    expect now <= word.start_ms <= word.end_ms
    now = word.end_ms
    if word.estimated { continue }
    during = said.filter(((_, start, end)) => start < word.end_ms and word.start_ms < end)
    expect during.map(((key, _, _)) => key) == spoken_keys(word.text)
    expect during[0].1 == word.start_ms and during[during.size - 1].2 == word.end_ms
  }
}

test "a number that's heard as another is estimated" (written: u8, said: u8) {
  heard = "0 1 he had\n1 2 {said}\n2 3 fat sheep"
  inputs = Inputs { book: "He had {written} fat sheep.", heard, with_numbers: true }
  expect decoded(inputs).words[2].estimated == (written != said)
}

fn passages_with_numbers(book: Str, said: Str) -> List<(Size, Size, Text, Text)> {
  decoded(Inputs { book, heard: "0 9 {said}", with_numbers: true }).passages.map(found => {
    (found.first_word, found.word_count, found.book, found.heard)
  })
}

test "two passages may share a word" {
  said = "nine hundred and ninety nine thousand nine hundred and ninety nine"
  expect passages_with_numbers("999,999", said)
    == [(0, 1, "999,999", "and"), (0, 1, "999,999", "and")]
}

test "a skip inside a heard number takes in that number" {
  expect passages_with_numbers("one hundred and five geese", "105 geese") == [(2, 1, "and", "105")]
}

test "holding words changes nothing but their ends, and no two are lit at once" (
  seed: u64,
  size: u8,
  least: MinHighlight,
) {
  var rng = random.new(seed)
  reading = reading_with_forms(edit rng)
  inputs = Inputs { ..reading, min_highlight: least }
  text = text_of(inputs, part_size: size % 8 + 1)
  expect text == plain_report.report(inputs)

  (held, unheld) = (printed.decode(text), decoded(reading))
  expect held.score == unheld.score and held.passages == unheld.passages
  expect held.words.size == unheld.words.size
  recording_end = max(1000 * (reading.heard.lines().size - 1) + 701, 0)
  for i, word in held.words {
    expect printed.Word { ..word, end_ms: unheld.words[i].end_ms } == unheld.words[i]
    expect unheld.words[i].end_ms
      <= word.end_ms
      <= (held.words.get(i + 1)?.start_ms else recording_end)
  }
}

test "a line with no word changes nothing, wherever it's added and whatever its times" (
  seed: u64,
  start: u16,
  end: u16,
  with_numbers: Bool,
) {
  var rng = random.new(seed)
  sample = samples.inputs(edit rng)
  heard = sample.heard.replace("\u{feff}", "")
  var lines = heard.split('\n').map(line => copy line)
  tags = samples.only_tags(edit rng)
  said = each(tags, "♪", "... {tags}")
  lines.insert(rng.below(lines.size + 1), "{start}.0 {end}.0 {said}")
  without = Inputs { ..sample, heard, with_numbers, min_highlight: 10_000 }
  expect text_of(Inputs { ..without, heard: lines.join("\n") }, part_size: 8)
    == text_of(without, part_size: 8)
}
