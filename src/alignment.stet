// What an alignment is, and how it's scored.
import ./paths { Texts, gaps_cost, origin, point }

// Two words match if their ids are equal.
pub type WordId = u32

// A lone match between two gaps beats a misheard word beside one gap, so a word that's heard
// between two dropped ones is found. But two matches don't pay for two more gaps, so a chance "of
// the" doesn't tie an announcement to a skipped page.
pub const match_score = 4
pub const misheard_score = -2

// A run of skipped book words, or of extra heard words, costs this however long it is.
pub const gap_cost = 5

// Says that the book's word at one position was heard as the transcript's word at another.
pub data Pair { book: Size, heard: Size }

pub fn Pair.plus(self, words: Int) -> Pair { Pair { book: @book + words, heard: @heard + words } }

// Pairs in a row, with no gap between them.
pub data Run { start: Pair, size: Size }

pub fn Run.end(self) -> Pair { @start.plus(@size) }

pub spec fn Run.has(self, book_word: Int) -> Bool { @start.book <= book_word < @start.book + @size }

pub spec fn Run.partner(self, book_word: Int) -> Int { @start.heard + book_word - @start.book }

// Book words that are in no run were skipped, and heard words that are in none are extra.
pub data Alignment { book_size: Size, heard_size: Size, runs: List<Run> }
  where every run in runs {
    run.size > 0
      and run.start.book + run.size <= book_size
      and run.start.heard + run.size <= heard_size
  },
    every i in 1..runs.size {
      runs[i - 1].start.book + runs[i - 1].size <= runs[i].start.book
        and runs[i - 1].start.heard + runs[i - 1].size <= runs[i].start.heard
    }

pub proof fn Alignment.runs_are_apart(self) {
  claim every j, later in @runs {
    every i in 0..j { @runs[i].start.book + @runs[i].size <= later.start.book }
  }

  claim every j, later in @runs {
    every i in 0..j { @runs[i].start.heard + @runs[i].size <= later.start.heard }
  }
}

pub fn Alignment.end(self) -> Pair { Pair { book: @book_size, heard: @heard_size } }

// After the last run comes an empty one, which gives the gap at the end something to come before.
pub inline fn Alignment.run(self, index: Size) -> Run {
  @runs.get(index) else Run { start: @end(), size: 0 }
}

// Returns where the gap before a run starts.
pub inline fn Alignment.end_before(self, index: Size) -> Pair {
  require index <= @runs.size

  if index == 0 { Pair { book: 0, heard: 0 } } else { @runs[index - 1].end() }
}

// Returns the runs that have a book word or any after it.
pub fn Alignment.runs_from(self, word: Size) -> [Run] {
  claim result.size <= @runs.size and result == @runs[@runs.size - result.size..]
  claim @end_before(@runs.size - result.size).book <= word
  claim result.size == 0 or word < result[0].end().book

  @runs[@runs.partition_point(run => run.end().book <= word)..]
}

// Returns the heard word that a book word is paired with. It means nothing for a skipped word.
pub fn Alignment.partner(self, word: Size) -> Int {
  require word < @book_size
  claim result == partner_of(word, self)

  next = @run(@runs.size - @runs_from(word).size).start
  next.heard + word - next.book
}

pub fn Alignment.score(self, book: [WordId], heard: [WordId]) -> Int {
  require book.size == @book_size, heard.size == @heard_size
  claim result == Texts { book, heard }.score_of(self)

  @score_between(0, @runs.size + 1, book, heard)
}

// Returns the score of the runs from `first` up to `end`, and of the gaps before them.
pub fn Alignment.score_between(
  self,
  first: Size,
  end: Size,
  book: [WordId],
  heard: [WordId],
) -> Int {
  require first <= end <= @runs.size + 1
  claim result == @score_before(end, book, heard) - @score_before(first, book, heard)

  var total = 0
  for index in first..end { total += @score_at(index, book, heard) }

  total
}

pub spec fn Alignment.score_before(self, index: Size, book: [WordId], heard: [WordId]) -> Int {
  texts = Texts { book, heard }
  if index <= @runs.size {
    texts.runs_score(@runs[..index], origin())
  } else {
    texts.runs_score(@runs, origin()) - gaps_cost(paths.end_of(@runs, origin()), point(@end()))
  }
}

// Returns the score of one run and the gaps before it, or of the gaps after the last run.
fn Alignment.score_at(self, index: Size, book: [WordId], heard: [WordId]) -> Int {
  require index <= @runs.size
  claim result == @score_before(index + 1, book, heard) - @score_before(index, book, heard)

  previous = @end_before(index)
  Run { start, size } = @run(index)
  matches = count_matches(book[start.book..][..size], heard[start.heard..][..size])
  proof counts_matches(Texts { book, heard }, start, size)
  match_score * matches + misheard_score * (size - matches) - cost_of_gaps(previous, start)
}

simd fn count_matches(book: [WordId], heard: [WordId]) -> Size {
  require book.size == heard.size
  claim result == matches_in(book, heard, book.size)

  var matches: Size = 0
  for i in 0..book.size { matches += Int(book[i] == heard[i]) }

  matches
}

spec fn matches_in(book: [WordId], heard: [WordId], count: Int) -> Int {
  if count <= 0 { return 0 }
  matches_in(book, heard, count - 1) + Int(book.get(count - 1) == heard.get(count - 1))
}

proof fn counts_matches(texts: Texts, start: Pair, size: Size) {
  require start.book + size <= texts.book.size, start.heard + size <= texts.heard.size

  (book, heard) = (texts.book[start.book..][..size], texts.heard[start.heard..][..size])
  claim every count in 0..size + 1 {
    texts.pairs_score(start, count) == 6 * matches_in(book, heard, count) - 2 * count
  }
}

pub fn cost_of_gaps(start: Pair, end: Pair) -> Int {
  gap_cost * (Int(start.book < end.book) + Int(start.heard < end.heard))
}

// The word is in this run, or in the gap before it.
pub spec fn is_run_of(aligned: Alignment, index: Size, word: Int) -> Bool {
  index <= aligned.runs.size
    and aligned.end_before(index).book
      <= word
      < aligned.run(index).start.book + aligned.run(index).size
}

pub spec fn run_of(aligned: Alignment, word: Int, last: Size) -> Size {
  require last <= aligned.runs.size
  claim result <= last and (result == 0 or aligned.end_before(result).book <= word)
  claim result == last or word < aligned.end_before(result + 1).book

  if last == 0 or aligned.end_before(last).book <= word {
    last
  } else {
    run_of(aligned, word, last - 1)
  }
}

pub proof fn has_one_run(aligned: Alignment, index: Size, word: Int) {
  require is_run_of(aligned, index, word)
  claim run_of(aligned, word, aligned.runs.size) == index
}

// The heard word that a book word is paired with, if it wasn't skipped.
pub spec fn partner_of(word: Int, aligned: Alignment) -> Int {
  next = aligned.run(run_of(aligned, word, aligned.runs.size)).start
  next.heard + word - next.book
}

// A book word is paired with a heard word that matches it.
pub spec fn Alignment.is_book_matched(self, word: Int, book: [WordId], heard: [WordId]) -> Bool {
  next = @run(run_of(self, word, @runs.size)).start
  next.book <= word and book.get(word) == heard.get(partner_of(word, self))
}

// That finds a word's run much as the code does, so the two could share a slip. This reads the runs
// directly: a skipped or misheard word has no match, and any other has one.
pub proof fn Alignment.matches_are_in_runs(self, word: Int, book: [WordId], heard: [WordId]) {
  require 0 <= word < @book_size
  claim @is_book_matched(word, book, heard) == any run in @runs {
    run.has(word) and book.get(word) == heard.get(run.partner(word))
  }
}

// A heard word is paired with a book word that matches it.
pub spec fn Alignment.is_heard_matched(self, word: Int, book: [WordId], heard: [WordId]) -> Bool {
  any run in @runs {
    run.start.heard <= word < run.start.heard + run.size
      and book.get(run.start.book + word - run.start.heard) == heard.get(word)
  }
}
