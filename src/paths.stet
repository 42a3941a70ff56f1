// What "best" means, for claims. Nothing here is built into the program.
//
// A path is an alignment as the heard words see it. It says how far the pairs have got in the book
// before each heard word, so a word is paired just if the path rises there, and its partner is the
// last book word that the path rises past. Every alignment is one path, and every path is one
// alignment. Both texts get one more word at each end, which is always paired and earns nothing, so
// that a gap at an end is like any other.
import ./alignment { Alignment, Pair, Run, WordId }

pub spec data Texts { book: List<WordId>, heard: List<WordId> }

pub spec data Path { reached: List<Int> }

pub spec fn Path.at(self, word: Int) -> Int { @reached.get(word) else -1 }

pub spec fn Path.is_paired(self, word: Int) -> Bool { @at(word) < @at(word + 1) }

pub spec fn Path.has(self, book_word: Int, heard_word: Int) -> Bool {
  @is_paired(heard_word) and @at(heard_word + 1) == book_word + 1
}

pub spec fn Texts.allow(self, path: Path) -> Bool {
  path.reached.size == @heard.size + 2
    and path.at(0) == 0
    and path.at(@heard.size + 1) == @book.size + 1
    and (every word in 0..@heard.size + 1 { 0 <= path.at(word) <= @book.size })
    and every word in 0..@heard.size + 1 { path.at(word) <= path.at(word + 1) }
}

pub spec fn Texts.has_piece(self, piece: Texts, row: Int, column: Int) -> Bool {
  0 <= row <= @book.size - piece.book.size
    and 0 <= column <= @heard.size - piece.heard.size
    and piece.book == @book[row..row + piece.book.size]
    and piece.heard == @heard[column..column + piece.heard.size]
}

// The scores are spelled out again here, from README.md.
pub spec fn Texts.pair_score(self, book_word: Int, heard_word: Int) -> Int {
  if heard_word == @heard.size {
    0
  } else if @book.get(book_word) == @heard.get(heard_word) {
    4
  } else {
    -2
  }
}

// Skipped words are paid for by the pair after them, and extra words by the first of them.
pub spec fn Path.skip_cost(self, word: Int) -> Int {
  if @at(word) + 1 < @at(word + 1) { 5 } else { 0 }
}

pub spec fn Texts.word_score(self, path: Path, word: Int) -> Int {
  if path.is_paired(word) {
    @pair_score(path.at(word + 1) - 1, word) - path.skip_cost(word)
  } else if path.is_paired(word - 1) {
    -5
  } else {
    0
  }
}

pub spec fn Texts.score_before(self, path: Path, word: Int) -> Int {
  if word <= 0 { 0 } else { @score_before(path, word - 1) + @word_score(path, word - 1) }
}

pub spec fn Texts.score(self, path: Path) -> Int { @score_before(path, @heard.size + 1) }

pub spec fn Texts.is_best(self, path: Path) -> Bool {
  @allow(path) and every other: Path {
    if @allow(other) { @score(other) <= @score(path) }
  }
}

// Every best alignment has this pair.
pub spec fn Texts.is_pin(self, book_word: Int, heard_word: Int) -> Bool {
  opaque

  every path: Path {
    if @is_best(path) { path.has(book_word, heard_word) }
  }
}

// Scores can't rise for ever, so what no best path beats, no path does.
pub proof fn Texts.some_path_is_best(self, path: Path, limit: Int) {
  require @allow(path),
    every best: Path {
      if @is_best(best) { @score(best) <= limit }
    }

  claim @score(path) <= limit
  decreases max(4 * (@heard.size + 1) - @score(path), 0)

  prove every other: Path {
    if @allow(other) and @score(other) > @score(path) { @score(other) <= limit }
  } by {
    @some_path_is_best(other, limit)
  }
}

// Counts the words that match in a row, going back from these two ends.
pub spec fn streak(book: [WordId], book_end: Int, heard: [WordId], heard_end: Int) -> Int {
  claim result >= 0
  claim result == 0 or (result <= book_end <= book.size and result <= heard_end <= heard.size)

  if 0 < book_end <= book.size
      and 0 < heard_end <= heard.size
      and book[book_end - 1] == heard[heard_end - 1] {
    streak(book, book_end - 1, heard, heard_end - 1) + 1
  } else {
    0
  }
}

pub proof fn Texts.never_falls(self, path: Path, word: Int, later: Int) {
  require @allow(path), 0 <= word <= later <= @heard.size + 1
  claim path.at(word) <= path.at(later)
  decreases later - word

  if word < later { @never_falls(path, word, later - 1) }
}

// The last run that starts at or before a heard word.
pub spec fn run_at(runs: [Run], word: Int) -> Run {
  last = runs.last() else return Run { start: Pair { book: 0, heard: 0 }, size: 0 }
  if last.start.heard <= word { last } else { run_at(runs[..runs.size - 1], word) }
}

spec fn reached_before(aligned: Alignment, word: Int) -> Int {
  if word > aligned.heard_size { return aligned.book_size + 1 }
  run = run_at(aligned.runs, word - 1)
  run.start.book + min(run.size, word - run.start.heard)
}

pub spec fn path_of(aligned: Alignment) -> Path {
  opaque

  claim result.reached.size == aligned.heard_size + 2
  claim every word in 0..aligned.heard_size + 2 { result.at(word) == reached_before(aligned, word) }

  Path { reached: range_list(0, aligned.heard_size + 2).map(word => reached_before(aligned, word)) }
}

proof fn finds_run(runs: [Run], index: Int, word: Int) {
  require 0 <= index <= runs.size
  require index == 0 or runs[index - 1].start.heard <= word
  require every k in index..runs.size { word < runs[k].start.heard }
  claim run_at(runs, word)
    == if index == 0 { Run { start: Pair { book: 0, heard: 0 }, size: 0 } } else { runs[index - 1] }
  decreases runs.size

  if index < runs.size { finds_run(runs[..runs.size - 1], index, word) }
}

// An alignment's path is level across the gap before a run, and then rises with the run.
pub proof fn path_follows_run(aligned: Alignment, index: Size) {
  require index <= aligned.runs.size

  (path, gap, run) = (path_of(aligned), aligned.end_before(index), aligned.run(index))
  claim path.is_paired(gap.heard - 1) and path.at(run.start.heard + 1) == run.start.book + 1
  claim every word in gap.heard..run.start.heard + 1 { path.at(word) == gap.book }
  claim every word in run.start.heard + 1..run.start.heard + run.size + 1 {
    path.at(word) == run.start.book + word - run.start.heard
  }

  claim every word in gap.heard..run.start.heard {
    run_at(aligned.runs, word).start.heard + run_at(aligned.runs, word).size <= word
  }

  claim every word in run.start.heard..run.start.heard + run.size {
    run_at(aligned.runs, word) == run
  }

  aligned.runs_are_apart()
  prove every word in gap.heard - 1..run.start.heard {
    run_at(aligned.runs, word)
      == if index == 0 { Run { start: gap, size: 0 } } else { aligned.runs[index - 1] }
  }

  prove every word in run.start.heard..run.start.heard + run.size {
    run_at(aligned.runs, word) == run
  }

  if index > 0 {
    if aligned.runs[index - 1].size > 1 {
      finds_run(aligned.runs, index, gap.heard - 2)
    } else {
      finds_run(aligned.runs, index - 1, gap.heard - 2)
    }
  }
}

pub spec fn Texts.fit(self, aligned: Alignment) -> Bool {
  aligned.book_size == @book.size and aligned.heard_size == @heard.size
}

// So a claim about every path covers every alignment.
pub proof fn Texts.allow_every_alignment(self, aligned: Alignment) {
  require @fit(aligned)
  claim @allow(path_of(aligned))

  path = path_of(aligned)
  prove every word in 0..@heard.size + 1 {
    0 <= path.at(word) <= @book.size and path.at(word) <= path.at(word + 1)
  } by {
    path_follows_run(aligned, run_after(aligned, word, aligned.runs.size))
  }
}

// The first of the runs up to `index` that ends after a heard word, or else `index`.
pub spec fn run_after(aligned: Alignment, word: Int, index: Size) -> Size {
  require word >= 0, index <= aligned.runs.size
  claim result <= index and aligned.end_before(result).heard <= word
  claim result == index or word < aligned.end_before(result + 1).heard

  if aligned.end_before(index).heard <= word { index } else { run_after(aligned, word, index - 1) }
}

// The score of so many pairs in a row.
pub spec fn Texts.pairs_score(self, start: Pair, count: Int) -> Int {
  if count <= 0 { return 0 }
  is_match = @book.get(start.book + count - 1) == @heard.get(start.heard + count - 1)
  @pairs_score(start, count - 1) + if is_match { 4 } else { -2 }
}

pub spec data Point { book: Int, heard: Int }

pub spec fn point(pair: Pair) -> Point { Point { book: pair.book, heard: pair.heard } }

pub spec fn gaps_cost(from: Point, to: Point) -> Int {
  5 * Int(from.book < to.book) + 5 * Int(from.heard < to.heard)
}

// Where some runs end, or `from` if there are none.
pub spec fn end_of(runs: [Run], from: Point) -> Point {
  last = runs.last() else return from
  Point { book: last.start.book + last.size, heard: last.start.heard + last.size }
}

// The score of some runs and of the gaps before them.
pub spec fn Texts.runs_score(self, runs: [Run], from: Point) -> Int {
  last = runs.last() else return 0
  earlier = runs[..runs.size - 1]
  @runs_score(earlier, from)
    - gaps_cost(end_of(earlier, from), point(last.start))
    + @pairs_score(last.start, last.size)
}

pub spec fn origin() -> Point { Point { book: 0, heard: 0 } }

// An alignment's score, as README.md gives it.
pub spec fn Texts.score_of(self, aligned: Alignment) -> Int {
  end = Point { book: @book.size, heard: @heard.size }
  @runs_score(aligned.runs, origin()) - gaps_cost(end_of(aligned.runs, origin()), end)
}

// No other alignment of these texts has a better score.
pub spec fn Texts.is_best_alignment(self, aligned: Alignment) -> Bool {
  @fit(aligned) and every other: Alignment {
    if @fit(other) { @score_of(other) <= @score_of(aligned) }
  }
}

// The book word that the last heard word is paired with, unless it's extra.
pub spec fn last_partner(aligned: Alignment) -> Int? {
  end = end_of(aligned.runs, origin())
  if aligned.runs.size > 0 and end.heard == aligned.heard_size { end.book - 1 } else { none }
}

// If any best alignment pairs the last heard word, this one does too, and no later in the book.
pub spec fn Texts.ends_earliest(self, aligned: Alignment) -> Bool {
  every other: Alignment {
    if @is_best_alignment(other) and last_partner(other) is some(word) {
      last_partner(aligned) is some(own) and own <= word
    }
  }
}

// An alignment and its path have the same score.
pub proof fn Texts.scores_agree(self, aligned: Alignment) {
  require @fit(aligned)
  claim @score(path_of(aligned)) == @score_of(aligned)

  @scores_agree_before(aligned, aligned.runs.size)
  @crosses_gap(path_of(aligned), aligned.end_before(aligned.runs.size).heard, @heard.size)
}

proof fn Texts.scores_agree_before(self, aligned: Alignment, index: Size) {
  require @fit(aligned), index <= aligned.runs.size
  claim @score_before(path_of(aligned), aligned.end_before(index).heard)
    == @runs_score(aligned.runs[..index], origin())
  decreases index

  if index > 0 {
    (path, run) = (path_of(aligned), aligned.runs[index - 1])
    @scores_agree_before(aligned, index - 1)
    path_follows_run(aligned, index - 1)
    @crosses_gap(path, aligned.end_before(index - 1).heard, run.start.heard)
    @crosses_run(path, run.start, run.size)
  }
}

proof fn Texts.crosses_gap(self, path: Path, first: Int, end: Int) {
  require 0 <= first <= end, path.is_paired(first - 1)
  require every word in first..end + 1 { path.at(word) == path.at(first) }
  claim @score_before(path, end) == @score_before(path, first) - 5 * Int(first < end)
  decreases end

  if first < end { @crosses_gap(path, first, end - 1) }
}

pub proof fn Texts.crosses_run(self, path: Path, start: Pair, count: Int) {
  require count > 0, start.heard + count <= @heard.size
  require every word in start.heard..start.heard + count {
    path.has(start.book + word - start.heard, word)
  }

  claim @score_before(path, start.heard + count)
    == @score_before(path, start.heard) - path.skip_cost(start.heard) + @pairs_score(start, count)
  decreases count

  if count > 1 { @crosses_run(path, start, count - 1) }
}
