// Chooses how the best alignment crosses the table's last column, which is the last heard word's.
//
// A recording of one chapter leaves the rest of the book unread. That's one gap whether it comes
// before the last word or after it, so the book's own last word can tie with the one that was read.
import ./alignment { WordId, gap_cost }
import ./cell { Border, Move }
import ./paths { Texts }
import ./scores

// The last heard word comes after `row` book words. It's paired with the next one, or it's extra,
// and the rest of the book is skipped. `score` is the best of the alignments that end so.
pub data Ending { row: Size, move: Move, score: Int }

// Pairing one of the first `rows` book words scores less, or it ties and this pair is no later.
spec fn Ending.is_earliest(self, texts: Texts, rows: Int) -> Bool {
  every row in 0..rows {
    scores.best_ending_at(texts, row) < @score
      or (scores.best_ending_at(texts, row) == @score and @move == :pair and @row <= row)
  }
}

// Returns the earliest pair that has the best score. If none has, it returns the earliest place for
// an extra word, as the walk would, since a skip comes before an extra word.
//
// `left` is the borders down the last column's left.
pub fn choose(book: [WordId], heard: [WordId], left: [Border]) -> Ending {
  require heard.size > 0, left.size == book.size

  spec texts = Texts { book, heard }
  proved require scores.is_before_last(texts, left)
  claim result.score == scores.best(texts, book.size, heard.size)
  claim result.is_earliest(texts, book.size)

  // Above the first row there are no pairs, so each text is one gap.
  var best = Ending { row: 0, move: :extra, score: -cost_of(heard.size) - cost_of(book.size) }
  var corner = -cost_of(heard.size - 1)
  last_word = heard[heard.size - 1]
  for row, word in book {
    invariant corner == scores.best(texts, row, heard.size - 1)
    invariant best.score
      == if row < book.size {
        scores.best_skipping(texts, row + 1, heard.size)
      } else {
        scores.best(texts, row, heard.size)
      }

    invariant best.row <= row and best.is_earliest(texts, row)

    rest = corner - cost_of(book.size - row - 1)
    (pair, extra) = (rest + cell.pair_score(word == last_word), rest + left[row].gap)
    if pair > best.score or (pair == best.score and best.move != :pair) {
      best = Ending { row, move: :pair, score: pair }
    }

    if extra > best.score { best = Ending { row: row + 1, move: :extra, score: extra } }
    corner += left[row].rise
  }

  best
}

fn cost_of(unpaired: Size) -> Int { gap_cost * Int(unpaired > 0) }
