import ./alignment { WordId }
import ./estimates
import ./models { FewWords }
import ./plain_report { Timing }

fn packed(spans: [Span]) -> Spans {
  var all = Spans.new()
  for span in spans { all.push(span) }
  all
}

// Gives each word its times and its mark, as a report with no spoken forms does.
fn timings_of(
  aligned: Alignment,
  book: [WordId],
  heard: [WordId],
  spans: [Span],
  first: Size,
  end: Size,
) -> List<Timing> {
  timed = time_words(aligned, packed(spans), first, end)
  marks = estimates.find_unmatched(aligned, book, heard, first, end)
  List.filled_by(timed.size, i => Timing { span: timed[i], is_estimated: marks[i] })
}

// Heard word j lasts from 100j + 10 to 100j + 70. An estimate is shown with a tilde.
fn shown(book: [WordId], heard: [WordId], positions: [(Size, Size)]) -> Text {
  spans = List.filled_by(heard.size, j => Span { start: 100 * j + 10, end: 100 * j + 70 })
  aligned = models.alignment_of(book.size, heard.size, positions)
  timings_of(aligned, book, heard, spans, 0, book.size)
    .map(
      timing => "{if timing.is_estimated { "~" } else { "" }}{timing.span.start}-{timing.span.end}"
    )
    .join(" ")
}

test "a misheard word has its partner's times, and is estimated" {
  expect shown([1, 2], [1, 9], [(0, 0), (1, 1)]) == "10-70 ~110-170"
}

test "skipped words share the pause" {
  expect shown([1, 5, 6, 2], [1, 2], [(0, 0), (3, 1)]) == "10-70 ~70-90 ~90-110 110-170"
}

test "skipped words at either end reach to the ends of the recording" {
  expect shown([5, 1, 6], [1], [(1, 0)]) == "~0-10 10-70 ~70-70"
  expect shown([1, 6], [1, 8, 8], [(0, 0)]) == "10-70 ~70-270"
}

test "either text may be empty" {
  expect shown([1, 2], [], []) == "~0-0 ~0-0"
  expect shown([], [1], []) == ""
}

type Step = pair(FewWords, FewWords) | skip(FewWords) | extra(FewWords)

test "words get the plain version's times, in batches of any size" (
  steps: List<(Step, u16, u16)>,
  batch_size: u8,
) {
  var book = List<WordId>(), heard = List<WordId>(), positions = List<(Size, Size)>()
  var spans = List<Span>(), now = 0
  for (step, pause, length) in steps {
    if step is :pair(_, _) { positions.push((book.size, heard.size)) }
    if step is :pair(word, _) | :skip(word) { book.push(word) }
    if step is :pair(_, word) | :extra(word) {
      heard.push(word)
      spans.push(Span { start: now + pause, end: now + pause + length })
      now += Int(pause) + length
    }
  }

  aligned = models.alignment_of(book.size, heard.size, positions)
  var timings = List<Timing>()
  while timings.size < book.size {
    end = min(timings.size + batch_size % 8 + 1, book.size)
    timings.append(timings_of(aligned, book, heard, spans, timings.size, end))
  }

  expect timings == plain_report.time_words(models.pairs_of(aligned), book, heard, spans)

  // The highlight never goes back or outlasts the narrator, and an unmarked word was said just
  // then.
  for i, timing in timings {
    expect timing.span.end <= (timings.get(i + 1)?.span.start else now)
    was_said = List.filled_by(heard.size, j => (heard[j], spans[j])).has((book[i], timing.span))
    expect timing.is_estimated or was_said
  }
}
