import random
import ./plain_report
import ./samples

fn text_of(
  book_text: Str,
  heard: Str,
  part_size: Size = usual_part_size,
  list: Str = "",
  with_numbers: Bool = false,
) -> Text {
  all = forms.parse(list, with_numbers)
  book = samples.book_of(book_text, known: all.vocabulary)
  narration = samples.transcript_of(heard, book.vocabulary)
  report = build(book, narration, all, 2, 1)
  parts = report.parts(part_size)
  var text = parts.flat_map(((first, end)) => report.words(first, end))
  held = parts.flat_map(((first, end)) => report.passages(first, end))
  write_ending(held, piece => text.extend(piece))
  text.utf8_lossy()
}

data Word { text: Text, offset: Size, start_ms: Millis, end_ms: Millis, estimated: Bool }
data Decoded { score: Int, words: List<Word>, passages: List<TimedPassage> }

Decoded is Json

fn decoded(book: Str, heard: Str) -> Decoded { json.decode<Decoded>(text_of(book, heard)) }

fn report_on(book: Str, heard: Str) -> List<(Size, Size, Millis, Millis)> {
  decoded(book, heard).passages.map(passage => {
    (passage.line, passage.first_word, passage.start_ms, passage.end_ms)
  })
}

test "a passage at either end reaches to that end of the recording" {
  expect report_on("\na", "1 2 hello\n3 4 a") == [(2, 0, 0, 3000)]
  expect report_on("\na", "1 2 a\n3 4 goodbye") == [(2, 1, 2000, 4000)]
  expect report_on("", "1 2 a") == [(1, 0, 0, 2000)]
  expect report_on("a", "") == [(1, 0, 0, 0)]
}

table Spelling | written: Str | said: Str {
  cat          | "Cat,"       | "cat"
  dog          | "“dog’s”"    | "dogs"
  owl          | "OWL\n"      | "owl"
}

// Transcript lines may overlap, start together, or last no time.
data Line { spelling: Spelling, delay: u8, length: u8 }

test "from text to report, a word is estimated unless it was said at that time" (
  book: List<Spelling>,
  lines: List<Line>,
) {
  var heard = "", now = 0, starts = Set<(Spelling, Int)>()
  for line in lines {
    now += line.delay
    heard.add("{now} {now + line.length} {line.spelling.said}\n")
    starts.add((line.spelling, 1000 * now))
  }

  text = book.map(spelling => spelling.written).join(" ")
  timed = decoded(text, heard).words
  expect timed.size == book.size
  for i, word in timed {
    expect book[i].written.contains(word.text)
    expect word.estimated or starts.has((book[i], word.start_ms))
  }
}

test "the parts make up the plain version's report, whatever their size" (seed: u64, size: u8) {
  var rng = random.new(seed)
  book = samples.book(rng.below(60), edit rng)
  heard = samples.transcript(rng.below(60), 1_000_000_000, edit rng)
  expect text_of(book, heard, size % 40 + 1) == plain_report.report(book, heard, 1)
}
