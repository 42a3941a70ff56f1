import random
import ./models { Answer, FewWords, Phrase, ids, letter_ids }

const usual = Tiling { threads: 4 }

fn answer(book: [WordId], heard: [WordId], tiling: Tiling = usual) -> Answer {
  found = align(book, heard, tiling)
  Answer { score: found.score(book, heard), pairs: models.pairs_of(found) }
}

// Each letter is a word. Returns the book's letters, each replaced by its partner's position, or by
// a hyphen if it was skipped.
fn partners(book: Str, heard: Str) -> Text {
  found = answer(letter_ids(book), letter_ids(heard))
  var shown = List<Text>.filled(book.size, "-")
  for pair in found.pairs { shown[pair.book] = "{pair.heard}" }
  shown.join("")
}

test partners {
  "abcd", "abcd"      => "0123"
  "abcd", "axcd"      => "0123"      // A misheard word keeps its place.
  "abcdefgh", "abgh"  => "01----23"  // A passage is skipped.
  "abcde", "abcabcde" => "34567"     // The last take is the one that counts.
  "abcde", "abcdbcde" => "04567"
  "abcde", "ace"      => "0-1-2"
  "ab", ""            => "--"
  "", "ab"            => ""
}

test "it gives the answer that trying every alignment does" (book: Phrase, heard: Phrase) {
  expect answer(ids(book), ids(heard)) == models.by_search(ids(book), ids(heard))
}

test "it gives the answer that a whole table does" (book: List<FewWords>, heard: List<FewWords>) {
  expect answer(ids(book), ids(heard)) == models.by_table(ids(book), ids(heard))
}

type Small = Int where 1 <= it <= 4

test "the way that the table is cut changes nothing, even in a tie" (
  book: List<FewWords>,
  heard: List<FewWords>,
  cuts: Small,
  smallest_tile: Small,
) {
  tiling = Tiling { threads: 3, tiles_per_side: cuts + 1, smallest_tile }
  expect answer(ids(book), ids(heard), tiling) == models.by_table(ids(book), ids(heard))
}

// Returns a reading of the book with skips, retakes and misheard words.
fn narration(book: [WordId], edit rng: random.Rng, longest_slip: Int = 80) -> List<WordId> {
  var heard = List<WordId>(), at = 0
  while at < book.size {
    match rng.below(60) {
      0 => at += rng.below(longest_slip)
      1 => at = max(at - rng.below(longest_slip.ceil_div(2)), 0)
      luck => {
        heard.push(if luck < 8 { WordId(rng.below(9)) } else { book[at] })
        at += 1
      }
    }
  }

  heard
}

test "a reading whose gaps cross several tiles" (seed: u64) {
  set_time_limit(120s)
  var rng = random.new(seed)
  book = List.filled_by(200, _ => WordId(rng.below(9)))
  heard = narration(book, edit rng)
  expected = models.by_table(book, heard)
  expect answer(book, heard) == expected
  expect answer(book, heard, Tiling { threads: 1, tiles_per_side: 3, smallest_tile: 7 }) == expected
}

fn answer_near(book: [WordId], heard: [WordId], guesses: [Run]) -> Answer {
  phrases = Phrases.of(book, Rule.usual.phrase_size)
  found = Table { book, heard, tiling: usual }.align_near(guesses, phrases)
  Answer { score: found.score(book, heard), pairs: models.pairs_of(found) }
}

test "wrong guesses change nothing, even in a tie" (
  book: List<FewWords>,
  heard: List<FewWords>,
  steps: List<(Small, Small)>,
) {
  var guesses = List<Run>(), at = Pair { book: 0, heard: 0 }
  for (down, across) in steps {
    guess = Pair { book: at.book + down - 1, heard: at.heard + across - 1 }
    if guess.book < book.size and guess.heard < heard.size {
      guesses.push(Run { start: guess, size: 1 })
    }

    at = guess.plus(1)
  }

  expect answer_near(ids(book), ids(heard), guesses) == models.by_table(ids(book), ids(heard))
}

test "cutting a reading at its landmarks changes nothing" (seed: u64, share: Small) {
  set_time_limit(120s)
  var rng = random.new(seed)
  vocabulary = 2 + rng.below(30)
  book = List.filled_by(200, _ => WordId(rng.below(vocabulary)))
  heard = narration(book, edit rng, longest_slip: 1 + rng.below(12))
  guesses = landmarks.find(book, heard, 50 * share)
  expect answer_near(book, heard, guesses) == answer(book, heard)
}

test "a book that's long enough to be cut gets the whole table's answer" {
  set_time_limit(120s)
  var rng = random.new(1)
  vocabulary = each(3, 8, 500)
  book = List.filled_by(2500, _ => WordId(rng.below(vocabulary)))
  heard = narration(book, edit rng, longest_slip: 8)
  expect book.size * heard.size >= min_threaded_cells
  expect answer(book, heard).pairs == models.pairs_of(walk.align_last(book, heard, usual))
}

test "one chapter of a book with a refrain gets the whole table's answer" (seed: u64) {
  set_time_limit(120s)
  var rng = random.new(seed)
  vocabulary = 2 + rng.below(60)
  refrain = List.filled_by(1 + rng.below(5), _ => WordId(rng.below(vocabulary)))
  chapters = List.filled_by(5, _ => {
    List.filled_by(rng.below(50), _ => WordId(rng.below(vocabulary))) + refrain
  })

  book = chapters.flatten()
  sign_off = List.filled_by(rng.below(2) * rng.below(5), _ => WordId(rng.below(2 * vocabulary)))
  heard = narration(chapters[rng.below(5)], edit rng, longest_slip: 6) + sign_off
  expected = models.by_table(book, heard)
  expect answer(book, heard) == expected
  expect answer(book, heard, Tiling { threads: 1, tiles_per_side: 3, smallest_tile: 7 }) == expected
  expect answer_near(book, heard, landmarks.find(book, heard)) == expected
}
