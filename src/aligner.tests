import ./models { Answer, FewWords, Phrase, ids }

fn answer(book: [WordId], heard: [WordId]) -> Answer {
  found = align(book, heard)
  Answer { score: found.score(book, heard), pairs: found.pairs }
}

// Each letter is a word. Returns the book's letters, each replaced by its partner's position, or by
// a hyphen if it was skipped.
fn partners(book: Str, heard: Str) -> Text {
  found = align(book.bytes.map(letter => WordId(letter)), heard.bytes.map(letter => WordId(letter)))
  var shown = List<Text>.filled(book.size, "-")
  for pair in found.pairs { shown[pair.book] = "{pair.heard}" }
  shown.join("")
}

test partners {
  "abcd", "abcd"      => "0123"
  "abcd", "axcd"      => "0123"      // A misheard word keeps its place.
  "abcdefgh", "abgh"  => "01----23"  // A passage is skipped.
  "abcde", "abcabcde" => "34567"     // The last take is the one that counts.
  "abcde", "abcdbcde" => "04567"
  "abcde", "ace"      => "0-1-2"
  "ab", ""            => "--"
  "", "ab"            => ""
}

test "it gives the answer that trying every alignment does" (book: Phrase, heard: Phrase) {
  expect answer(ids(book), ids(heard)) == models.by_search(ids(book), ids(heard))
}

test "it gives the answer that a whole table does" (book: List<FewWords>, heard: List<FewWords>) {
  expect answer(ids(book), ids(heard)) == models.by_table(ids(book), ids(heard))
}
