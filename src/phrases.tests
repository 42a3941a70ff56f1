import random
import ./models { FewWords, ids }

fn occurrences(book: [WordId], phrase: [WordId]) -> Int {
  var found = 0
  for at in 0..book.size { found += Int(book[at..].starts_with(phrase)) }
  found
}

test "a count is never too low" (
  book_words: List<FewWords>,
  heard_words: List<FewWords>,
  size: PhraseSize,
  skipped: u8,
  has_large_ids: Bool,
) {
  scale: WordId = if has_large_ids { 0x7fff_ffff } else { 1 }
  book = ids(book_words).map(word => word * scale)
  heard = ids(heard_words).map(word => word * scale) + book
  start = min(Int(skipped % 16), heard.size)
  for i, count in Phrases.of(book, size).counts(heard, start, heard.size) {
    end = start + i + 1
    if end >= size {
      expect count >= min(occurrences(book, heard[end - size..end]), 2)
    }
  }
}

test "a count is seldom too high" {
  var rng = random.new(1)
  book = List.filled_by(4000, _ => WordId(rng.below(1000)))
  other = List.filled_by(4000, _ => WordId(rng.below(1000)))
  phrases = Phrases.of(book, each(3, 4, 6))
  expect phrases.counts(book, 0, book.size).count(count => count > 1) < 400
  expect phrases.counts(other, 0, other.size).count(count => count > 0) < 800
}
