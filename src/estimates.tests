import ./forms
import ./samples

// Returns the book's words, with a ~ after each one that's estimated with `--numbers`.
fn marked(book_text: Str, said: Str) -> Text {
  numbers = forms.parse("", with_numbers: true)
  book = samples.book_of(book_text, known: numbers.vocabulary)
  narration = samples.transcript_of("0 9 {said}", book.vocabulary)
  marks = mark(aligned_book.build(book, narration, numbers, threads: 1), 0, book.ids.size)
  List
    .filled_by(marks.size, i => book.speller(i).join(1) + if marks[i] { "~" } else { "" })
    .join(" ")
}

test marked {
  "a 105 b", "a one hundred five b"     => "a 105 b"
  "a 105 b", "a one hundred six b"      => "a 105~ b"  // It's unmatched.
  "a 105 b", "a one hundred b"          => "a 105~ b"
  "a 105 b", "a one hundred and five b" => "a 105~ b"  // It's broken.
  "a 20 b", "a 25 b"                    => "a 20~ b"   // It's partly matched.
  "a 20 b", "a twenty five b"           => "a 20 b"
  "a twenty five b", "a 25 b"           => "a twenty five b"
}
