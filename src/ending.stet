// Chooses how the best alignment crosses the table's last column, which is the last heard word's.
//
// A recording of one chapter leaves the rest of the book unread. That's one gap whether it comes
// before the last word or after it, so any later copy of that word ties with the one that was read.
import ./alignment { WordId, gap_cost }
import ./cell { Border, Move }

// The last heard word comes after `row` book words. It's paired with the next one, or it's extra,
// and the rest of the book is skipped. `score` is the best of the alignments that end so.
pub data Ending { row: Size, move: Move, score: Int }

// Returns the earliest pair that has the best score. If none has, it returns the earliest place for
// an extra word, as the walk would, since a skip comes before an extra word.
//
// `left` is the borders down the last column's left.
pub fn choose(book: [WordId], heard: [WordId], left: [Border]) -> Ending {
  require heard.size > 0, left.size == book.size

  // Above the first row there are no pairs, so each text is one gap.
  var best = Ending { row: 0, move: :extra, score: -cost_of(heard.size) - cost_of(book.size) }
  var corner = -cost_of(heard.size - 1)
  last_word = heard[heard.size - 1]
  for row, word in book {
    rest = corner - cost_of(book.size - row - 1)
    (pair, extra) = (rest + cell.pair_score(word == last_word), rest + left[row].gap)
    if pair > best.score or (pair == best.score and best.move == :extra) {
      best = Ending { row, move: :pair, score: pair }
    }

    if extra > best.score { best = Ending { row: row + 1, move: :extra, score: extra } }
    corner += left[row].rise
  }

  best
}

fn cost_of(unpaired: Size) -> Int { gap_cost * Int(unpaired > 0) }
