// What an alignment is, and how it's scored.

// Two words match if their ids are equal.
pub type WordId = u32

// A lone match between two gaps beats a misheard word beside one gap, so a word that's heard
// between two dropped ones is found. But two matches don't pay for two more gaps, so a chance "of
// the" doesn't tie an announcement to a skipped page.
pub const match_score = 4
pub const misheard_score = -2

// A run of skipped book words, or of extra heard words, costs this however long it is.
pub const gap_cost = 5

// Says that the book's word at one position was heard as the transcript's word at another.
pub data Pair { book: Size, heard: Size }

// Book words that are in no pair were skipped, and heard words that are in none are extra.
pub data Alignment { book_size: Size, heard_size: Size, pairs: List<Pair> }
  where every pair in pairs { pair.book < book_size and pair.heard < heard_size },
    every i in 1..pairs.size {
      pairs[i - 1].book < pairs[i].book and pairs[i - 1].heard < pairs[i].heard
    }

pub fn Alignment.score(self, book: [WordId], heard: [WordId]) -> Int {
  require book.size == @book_size, heard.size == @heard_size

  var total = 0, next = Pair { book: 0, heard: 0 }
  for pair in @pairs {
    total -= cost_of_gaps(next, pair)
    total += if book[pair.book] == heard[pair.heard] { match_score } else { misheard_score }
    next = Pair { book: pair.book + 1, heard: pair.heard + 1 }
  }

  total - cost_of_gaps(next, Pair { book: book.size, heard: heard.size })
}

fn cost_of_gaps(start: Pair, end: Pair) -> Int {
  gap_cost * (Int(start.book < end.book) + Int(start.heard < end.heard))
}
