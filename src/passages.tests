import ./aligner
import ./models { FewWords, ids }
import ./walk { Tiling }

// Each letter is a word. A passage is shown as its kind, its book words and its heard words.
fn shown(book: Str, heard: Str, min_words: Int) -> Text {
  book_ids = book.bytes.map(letter => WordId(letter))
  heard_ids = heard.bytes.map(letter => WordId(letter))
  aligned = aligner.align(book_ids, heard_ids, Tiling { threads: 1 })
  find(aligned, book_ids, heard_ids, min_words)
    .map(found => {
      "{found.kind(book_ids, heard_ids)} {book[found.start.book..found.end.book]}/{heard[found.start.heard..found.end.heard]}"
    })
    .join(", ")
}

test shown {
  "abcdef", "abcdef", 1         => ""
  "abcdefgh", "abgh", 3         => "skipped cdef/"
  "abcdefgh", "abXYZfgh", 3     => "misheard cde/XYZ"
  "abcdefgh", "abcdXbcdefgh", 3 => "retake /bcdX"
  "abcdefgh", "XYZabcdefgh", 3  => "extra /XYZ"
  "abcdefgh", "abcdgbXefgh", 3  => "extra /gbX"  // The words are the book's, but not its phrases.
  "abcdefgh", "abXdefgh", 3     => ""
  "abcdefgh", "abXdefgh", 1     => "misheard c/X"
  "abcdefghij", "aXcdYfZhij", 3 => "misheard bcdefg/XcdYfZ"
  "abcdefghij", "aXcdeYghij", 1 => "misheard b/X, misheard f/Y"
  "abc", "", 3                  => "skipped abc/"
  "", "abc", 3                  => "extra /abc"
}

test "at the smallest size, every word outside the passages is a match" (
  book_words: List<FewWords>,
  heard_words: List<FewWords>,
) {
  (book, heard) = (ids(book_words), ids(heard_words))
  var at = Pair { book: 0, heard: 0 }
  for found in find(aligner.align(book, heard, Tiling { threads: 1 }), book, heard, 1) {
    expect book[at.book..found.start.book] == heard[at.heard..found.start.heard]
    expect found.start != found.end
    at = found.end
  }

  expect book[at.book..] == heard[at.heard..]
}
