import ./samples

fn build_from(book_text: Str, heard: Str, threads: Int) -> Report {
  book = samples.book_of(book_text)
  build(book, samples.transcript_of(heard, book.vocabulary), threads, 1)
}

fn report_on(book: Str, heard: Str) -> List<(Size, Size, Millis, Millis)> {
  build_from(book, heard, 1).passages.map(passage => {
    (passage.line, passage.first_word, passage.start_ms, passage.end_ms)
  })
}

test "a passage at either end reaches to that end of the recording" {
  expect report_on("\na", "1 2 hello\n3 4 a") == [(2, 0, 0, 3000)]
  expect report_on("\na", "1 2 a\n3 4 goodbye") == [(2, 1, 2000, 4000)]
  expect report_on("", "1 2 a") == [(1, 0, 0, 2000)]
  expect report_on("a", "") == [(1, 0, 0, 0)]
}

table Spelling | written: Str | said: Str {
  cat          | "Cat,"       | "cat"
  dog          | "“dog’s”"    | "dogs"
  owl          | "OWL\n"      | "owl"
}

// Transcript lines may overlap, start together, or last no time.
data Line { spelling: Spelling, delay: u8, length: u8 }

test "from text to report, a word is estimated unless it was said at that time" (
  book: List<Spelling>,
  lines: List<Line>,
) {
  var heard = "", now = 0, starts = Set<(Spelling, Int)>()
  for line in lines {
    now += line.delay
    heard.add("{now} {now + line.length} {line.spelling.said}\n")
    starts.add((line.spelling, 1000 * now))
  }

  text = book.map(spelling => spelling.written).join(" ")
  timed = build_from(text, heard, 2).words
  expect timed.size == book.size
  for i, word in timed {
    expect book[i].written.contains(word.text)
    expect word.estimated or starts.has((book[i], word.start_ms))
  }
}
