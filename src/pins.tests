import random
import ./models { letter_ids }

fn pins_of(draft: Alignment, book: [WordId], heard: [WordId], rule: Rule) -> List<Pair> {
  phrases = Phrases.of(book, rule.phrase_size)
  evidence = Evidence { draft, book, heard, rule, phrases }
  pins = find(evidence)
  expect find(evidence, stretch_size: 1) == pins
  models.pairs_of(Alignment { book_size: book.size, heard_size: heard.size, runs: pins })
}

fn best_alignment(book: [WordId], heard: [WordId]) -> Alignment {
  positions = models.by_table(book, heard).pairs.map(pair => (pair.book, pair.heard))
  models.alignment_of(book.size, heard.size, positions)
}

// Each letter is a word. Returns the book, with a dot for each word that isn't in a pin.
fn pinned(book: Str, heard: Str) -> Text {
  (book_ids, heard_ids) = (letter_ids(book), letter_ids(heard))
  var shown = List<u8>.filled(book.size, '.')
  for pin in pins_of(best_alignment(book_ids, heard_ids), book_ids, heard_ids, :usual) {
    shown[pin.book] = book[pin.book]
  }

  shown.utf8_lossy()
}

test pinned {
  "abcdefgh", "abcdefgh"                                       => "abcdefgh"
  "abcdefgh", "abcXefgh"                                       => "abcdefgh"
  "abcdefghijklmnop", "abcdefghjklmnop"                        => "abcde.......mnop"
  "abcdefghijklmnopqrstuvwxyz", "abcdefghijkjklmnopqrstuvwxyz" => "a................rstuvwxyz"
  "abcdefabcdef", "abcdef"                                     => "............"
}

// Returns a book that repeats some of its phrases, a reading of it, and the pairs that were read.
fn reading(edit rng: random.Rng) -> (List<WordId>, List<WordId>, List<(Size, Size)>) {
  (size, vocabulary, slips) = (rng.below(40), 2 + rng.below(30), 6 + rng.below(30))
  var book = List<WordId>()
  while book.size < size {
    if book.size > 0 and rng.below(8) == 0 {
      book.append(copy book[rng.below(book.size)..].first_items(1 + rng.below(8)))
    } else {
      book.push(WordId(rng.below(vocabulary)))
    }
  }

  var heard = List<WordId>(), positions = List<(Size, Size)>(), at = 0
  while at < book.size {
    match rng.below(slips) {
      0 => at += 1 + rng.below(5)
      1 => heard.extend(book[rng.below(book.size)..].first_items(1 + rng.below(6)))
      luck => {
        positions.push((at, heard.size))
        heard.push(if luck < 4 { book[rng.below(book.size)] } else { book[at] })
        at += 1
      }
    }
  }

  (book, heard, positions)
}

// Returns the best score of an alignment that doesn't have one pair.
fn best_without(book: [WordId], heard: [WordId], banned: Pair?) -> Int {
  var best = List.filled_by(heard.size + 1, j => if j == 0 { 0 } else { -5 })
  var skipping = best.map(score => score - 5)
  for i, word in book {
    var diagonal = best[0], extra = -10
    best[0] = -5
    for j, other in heard {
      var score = max(skipping[j + 1], extra)
      if banned != (Pair { book: i, heard: j }) {
        score = max(score, diagonal + if word == other { 4 } else { -2 })
      }

      diagonal = replace(edit best[j + 1], score)
      (skipping[j + 1], extra) = (max(skipping[j + 1], score - 5), max(extra, score - 5))
    }
  }

  best[heard.size]
}

fn check_pins(book: [WordId], heard: [WordId], positions: [(Size, Size)]) {
  as_read = models.alignment_of(book.size, heard.size, positions)
  var pins = Set<Pair>()
  for draft in [as_read, best_alignment(book, heard)] {
    for rule in Rule.all { pins.extend(pins_of(draft, book, heard, rule)) }
  }

  best = best_without(book, heard, none)
  for pin in pins { expect best_without(book, heard, pin) < best }
}

test "every alignment without a pin is worse than the best, whatever the draft" (seed: u64) {
  set_time_limit(120s)
  var rng = random.new(seed)
  (book, heard, positions) = reading(edit rng)
  check_pins(book, heard, positions)
}

test "a detour that earns the whole ceiling, through a near copy of the reading" {
  set_time_limit(120s)
  (period, aside_size) = (each(3, 4, 6), each(0..18))
  passage = List.filled_by(36, i => WordId(i))
  aside = List.filled_by(aside_size, i => WordId(100 + i))
  near_copy = passage.map(word => if Int(word + 1) % period == 0 { word + 200 } else { word })
  positions = List.filled_by(passage.size, i => (Size(i), Size(aside.size + i)))
  check_pins(passage + aside + near_copy, aside + passage, positions)
}
