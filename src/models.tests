// Slow and obvious aligners, written from README.md's rules. They call none of the program's code,
// and spell out the scores for themselves.
import ./alignment { Alignment, Pair, Run, WordId }

pub data Answer { score: Int, pairs: List<Pair> }

// These are in the order that ties prefer them.
type Move = pair | skip | extra

// Returns what a move at the end of these words scores, or none if there are no words for it.
fn move_score(book: [WordId], heard: [WordId], move: Move, following: Move) -> Int? {
  match move {
    :pair => if try book.last() == try heard.last() { 4 } else { -2 }
    :skip => if book.is_empty() { none } else if following == :skip { 0 } else { -5 }
    :extra => if heard.is_empty() { none } else if following == :extra { 0 } else { -5 }
  }
}

fn Move.book_words(self) -> Int { Int(self != :extra) }

fn Move.heard_words(self) -> Int { Int(self != :skip) }

// Tries every alignment. Of the best, it keeps the first that pairs the last heard word earliest,
// or just the first if none pairs it.
pub fn by_search(book: [WordId], heard: [WordId]) -> Answer {
  best = search(book, heard, :pair)
  for word in 0..book.size {
    for answer in best {
      if answer.pairs.any(pair => pair.book == word and pair.heard + 1 == heard.size) {
        return answer
      }
    }
  }

  best[0]
}

// Returns all the best alignments, in the order that ties prefer them from the last move back.
fn search(book: [WordId], heard: [WordId], following: Move) -> List<Answer> {
  var answers = List<Answer>()
  for move in Move.all {
    gain = move_score(book, heard, move, following) else continue
    (rows, columns) = (book.size - move.book_words(), heard.size - move.heard_words())
    var earlier = search(book[..rows], heard[..columns], move)
    for edit answer in earlier {
      answer.score += gain
      if move == :pair { answer.pairs.push(Pair { book: rows, heard: columns }) }
    }

    answers.append(earlier)
  }

  best = answers.map(answer => answer.score).max() else return [Answer { score: 0, pairs: [] }]
  answers.filter(answer => answer.score == best)
}

data Choice { score: Int, move: Move }

// The same search, with its answers remembered in a whole table.
pub fn by_table(book: [WordId], heard: [WordId]) -> Answer {
  start = Choice { score: 0, move: :pair }
  var best = List.filled(book.size + 1, List.filled(heard.size + 1, [start; 3]))
  for i in 0..=book.size {
    for j in 0..=heard.size {
      for following in Move.all {
        var choice: Choice? = none
        for move in Move.all {
          gain = move_score(book[..i], heard[..j], move, following) else continue
          score = gain + best[i - move.book_words()][j - move.heard_words()][Int(move)].score
          if choice is some(earlier) and earlier.score >= score { continue }
          choice = Choice { score, move }
        }

        best[i][j][Int(following)] = choice else start
      }
    }
  }

  top_score = best[book.size][heard.size][Int(Move.pair)].score
  var pairs = List<Pair>(), row = book.size, column = heard.size, taken = Move.pair
  for word in 0..book.size {
    gain = move_score(book[..=word], heard, :pair, :pair) else break
    unread = move_score(book[word + 1..], [], :skip, :pair) else 0
    if best[word][heard.size - 1][Int(Move.pair)].score + gain + unread == top_score {
      (row, column) = (word, heard.size - 1)
      pairs.push(Pair { book: row, heard: column })
      break
    }
  }

  while row > 0 or column > 0 {
    taken = best[row][column][Int(taken)].move
    (row, column) = (row - taken.book_words(), column - taken.heard_words())
    if taken == :pair { pairs.push(Pair { book: row, heard: column }) }
  }

  Answer { score: top_score, pairs: pairs.reversed() }
}

pub fn pairs_of(aligned: Alignment) -> List<Pair> {
  aligned.runs.flat_map(run => List.filled_by(run.size, i => run.start.plus(i)))
}

pub fn alignment_of(book_size: Size, heard_size: Size, positions: [(Size, Size)]) -> Alignment {
  var runs = List<Run>()
  for (book, heard) in positions {
    if edit runs.last() is some(last) and last.end() == (Pair { book, heard }) {
      last.size += 1
    } else {
      runs.push(Run { start: Pair { book, heard }, size: 1 })
    }
  }

  Alignment { book_size, heard_size, runs }
}

// With so few words, most inputs have ties.
pub type FewWords = WordId where it < 3
pub type Phrase = List<FewWords> where it.size <= 6

pub fn ids(words: [FewWords]) -> List<WordId> { words.map(word => WordId(word)) }

// Takes each letter as a word.
pub fn letter_ids(letters: Str) -> List<WordId> { letters.bytes.map(letter => WordId(letter)) }

test "the table gives the answer that trying every alignment does" (book: Phrase, heard: Phrase) {
  expect by_table(ids(book), ids(heard)) == by_search(ids(book), ids(heard))
}
