import ./models

// Heard word j lasts from 100j + 10 to 100j + 70. An estimate is shown with a tilde.
fn shown(book: [WordId], heard: [WordId], positions: [(Size, Size)]) -> Text {
  spans = List.filled_by(heard.size, j => Span { start: 100 * j + 10, end: 100 * j + 70 })
  time_words(models.alignment_of(book.size, heard.size, positions), book, heard, spans)
    .map(
      timing => "{if timing.is_estimated { "~" } else { "" }}{timing.span.start}-{timing.span.end}"
    )
    .join(" ")
}

test "a misheard word has its partner's times, and is estimated" {
  expect shown([1, 2], [1, 9], [(0, 0), (1, 1)]) == "10-70 ~110-170"
}

test "skipped words share the pause" {
  expect shown([1, 5, 6, 2], [1, 2], [(0, 0), (3, 1)]) == "10-70 ~70-90 ~90-110 110-170"
}

test "skipped words at either end reach to the ends of the recording" {
  expect shown([5, 1, 6], [1], [(1, 0)]) == "~0-10 10-70 ~70-70"
  expect shown([1, 6], [1, 8, 8], [(0, 0)]) == "10-70 ~70-270"
}

test "either text may be empty" {
  expect shown([1, 2], [], []) == "~0-0 ~0-0"
  expect shown([], [1], []) == ""
}
