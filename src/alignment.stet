// What an alignment is, and how it's scored.

// Two words match if their ids are equal.
pub type WordId = u32

// A lone match between two gaps beats a misheard word beside one gap, so a word that's heard
// between two dropped ones is found. But two matches don't pay for two more gaps, so a chance "of
// the" doesn't tie an announcement to a skipped page.
pub const match_score = 4
pub const misheard_score = -2

// A run of skipped book words, or of extra heard words, costs this however long it is.
pub const gap_cost = 5

// Says that the book's word at one position was heard as the transcript's word at another.
pub data Pair { book: Size, heard: Size }

pub fn Pair.plus(self, words: Int) -> Pair { Pair { book: @book + words, heard: @heard + words } }

// Pairs in a row, with no gap between them.
pub data Run { start: Pair, size: Size }

pub fn Run.end(self) -> Pair { @start.plus(@size) }

// Book words that are in no run were skipped, and heard words that are in none are extra.
pub data Alignment { book_size: Size, heard_size: Size, runs: List<Run> }
  where every run in runs {
    run.size > 0
      and run.start.book + run.size <= book_size
      and run.start.heard + run.size <= heard_size
  },
    every i in 1..runs.size {
      runs[i - 1].start.book + runs[i - 1].size <= runs[i].start.book
        and runs[i - 1].start.heard + runs[i - 1].size <= runs[i].start.heard
    }

pub fn Alignment.end(self) -> Pair { Pair { book: @book_size, heard: @heard_size } }

// Returns the runs that have a book word or any after it.
pub fn Alignment.runs_from(self, word: Size) -> [Run] {
  @runs[@runs.partition_point(run => run.end().book <= word)..]
}

pub fn Alignment.score(self, book: [WordId], heard: [WordId]) -> Int {
  require book.size == @book_size, heard.size == @heard_size

  var total = 0, next = Pair { book: 0, heard: 0 }
  for run in @runs {
    matches =
      count_matches(book[run.start.book..][..run.size], heard[run.start.heard..][..run.size])
    total += match_score * matches + misheard_score * (run.size - matches)
    total -= cost_of_gaps(next, run.start)
    next = run.end()
  }

  total - cost_of_gaps(next, @end())
}

simd fn count_matches(book: [WordId], heard: [WordId]) -> Size {
  require book.size == heard.size

  var matches: Size = 0
  for i in 0..book.size { matches += Int(book[i] == heard[i]) }
  matches
}

pub fn cost_of_gaps(start: Pair, end: Pair) -> Int {
  gap_cost * (Int(start.book < end.book) + Int(start.heard < end.heard))
}
