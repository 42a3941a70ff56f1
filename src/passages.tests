import random
import ./aligner
import ./models { FewWords, ids, letter_ids }
import ./walk { Tiling }

// Each letter is a word. A passage is shown as its kind, its book words and its heard words.
fn shown(book: Str, heard: Str, min_words: Int) -> Text {
  (book_ids, heard_ids) = (letter_ids(book), letter_ids(heard))
  aligned = aligner.align(book_ids, heard_ids, Tiling { threads: 1 })
  find(aligned, book_ids, heard_ids, min_words, 0, book.size)
    .map(found => {
      "{found.kind(book_ids, heard_ids)} {book[found.start.book..found.end.book]}/{heard[found.start.heard..found.end.heard]}"
    })
    .join(", ")
}

test shown {
  "abcdef", "abcdef", 1         => ""
  "abcdefgh", "abgh", 3         => "skipped cdef/"
  "abcdefgh", "abXYZfgh", 3     => "misheard cde/XYZ"
  "abcdefgh", "abcdXbcdefgh", 3 => "retake /bcdX"
  "abcdefgh", "XYZabcdefgh", 3  => "extra /XYZ"
  "abcdefgh", "abcdgbXefgh", 3  => "extra /gbX"  // The words are the book's, but not its phrases.
  "abcdefgh", "abXdefgh", 3     => ""
  "abcdefgh", "abXdefgh", 1     => "misheard c/X"
  "abcdefghij", "aXcdYfZhij", 3 => "misheard bcdefg/XcdYfZ"
  "abcdefghij", "aXcdeYghij", 1 => "misheard b/X, misheard f/Y"
  "abc", "", 3                  => "skipped abc/"
  "", "abc", 3                  => "extra /abc"
}

test "a passage is named for what more than half of its unmatched words are" {
  (skipped, extra, misheard, matched) = (each(0..5), each(0..5), each(0..5), each(0, 2))
  end = Pair { book: skipped + misheard + matched, heard: extra + misheard + matched }
  passage = Passage { start: Pair { book: 0, heard: 0 }, end, misheard, matched }
  half = (skipped + extra + misheard) / 2
  expect passage.kind(List.filled(end.book, 1), List.filled(end.heard, 2))
    == if skipped > half { Kind.skipped } else if extra > half { :extra } else { :misheard }
}

// The narrator adds these words halfway through the book.
fn kind_of_added(added: Str) -> Kind {
  (book, heard) = ("abcdefghijklmnop", "abcdefgh{added}ijklmnop")
  (start, end) = (Pair { book: 8, heard: 8 }, Pair { book: 8, heard: 8 + added.size })
  Passage { start, end, misheard: 0 }.kind(letter_ids(book), letter_ids(heard))
}

test kind_of_added {
  "XfgY"  => :retake  // Half is enough.
  "XfgYZ" => :extra
  "XdeY"  => :retake  // Four words reach five back, and five ahead.
  "XcdY"  => :extra
  "XlmY"  => :retake
  "XmnY"  => :extra
}

test "at the smallest size, every word outside the passages is a match" (
  book_words: List<FewWords>,
  heard_words: List<FewWords>,
) {
  (book, heard) = (ids(book_words), ids(heard_words))
  var at = Pair { book: 0, heard: 0 }
  for found in find(
    aligner.align(book, heard, Tiling { threads: 1 }),
    book,
    heard,
    1,
    0,
    book.size,
  ) {
    expect book[at.book..found.start.book] == heard[at.heard..found.start.heard]
    expect found.start != found.end
    at = found.end
  }

  expect book[at.book..] == heard[at.heard..]
}

// Goes through every pair, and then joins what's between the matches.
fn plain_find(
  aligned: Alignment,
  book: [WordId],
  heard: [WordId],
  min_words: Int,
) -> List<Passage> {
  var between = List<Passage>(), start = Pair { book: 0, heard: 0 }, misheard: Size = 0
  for pair in models.pairs_of(aligned) {
    if book[pair.book] != heard[pair.heard] {
      misheard += 1
      continue
    }

    if pair != start { between.push(Passage { start, end: pair, misheard }) }
    (start, misheard) = (pair.plus(1), 0)
  }

  if aligned.end() != start {
    between.push(Passage { start, end: aligned.end(), misheard })
  }

  var joined = List<Passage>()
  for next in between {
    if edit joined.last() is some(last) and next.start.book - last.end.book < 3 {
      last.matched += next.start.book - last.end.book
      last.misheard += next.misheard
      last.end = next.end
    } else {
      joined.push(next)
    }
  }

  joined.filter(found => found.size() >= min_words)
}

test "ranges of any size find the plain version's passages between them" (seed: u64) {
  var rng = random.new(seed)
  var book = List<WordId>(), heard = List<WordId>(), positions = List<(Size, Size)>()
  for _ in 0..rng.below(80) {
    luck = rng.below(12)
    if luck > 1 { positions.push((book.size, heard.size)) }
    if luck != 0 { book.push(0) }
    if luck != 1 { heard.push(WordId(Int(luck < 4))) }
  }

  aligned = models.alignment_of(book.size, heard.size, positions)
  (size, min_words) = (1 + rng.below(20), 1 + rng.below(3))
  found = List.filled_by(max(book.size.ceil_div(size), 1), k => {
    find(aligned, book, heard, min_words, k * size, min((k + 1) * size, book.size))
  })

  expect found.flatten() == plain_find(aligned, book, heard, min_words)
}
