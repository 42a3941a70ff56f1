// Says what the passages of a whole book are, and proves that ranges of it find each one once.
part of passages

pub spec data Reading { aligned: Alignment, book: List<WordId>, heard: List<WordId> }

// A passage without its kind. `matched` counts the matches inside it.
pub spec data Outline { start: Point, end: Point, matched: Int }

spec fn Passage.outline(self) -> Outline {
  Outline { start: point(@start), end: point(@end), matched: @matched }
}

pub spec fn outlines(found: [Passage]) -> [Outline] { found.map(passage => passage.outline()) }

spec fn Outline.is_listed(self, min_words: Int) -> Bool {
  max(@end.book - @start.book, @end.heard - @start.heard) - @matched >= min_words
}

spec fn Reading.fits(self) -> Bool {
  @aligned.book_size == @book.size and @aligned.heard_size == @heard.size
}

// One more match is taken to come after both texts.
spec fn Reading.is_match(self, word: Int) -> Bool {
  word == @book.size or @aligned.is_book_matched(word, @book, @heard)
}

spec fn Reading.pair_of(self, word: Int) -> Point {
  Point {
    book: word,
    heard: if word == @book.size { @heard.size } else { partner_of(word, @aligned) },
  }
}

// Where the last match before a book word ends.
spec fn Reading.last_match(self, word: Int) -> Point {
  claim 0 <= result.book <= max(word, 0)

  if word <= 0 { return origin() }
  if not @is_match(word - 1) { return @last_match(word - 1) }
  Point { book: word, heard: @pair_of(word - 1).heard + 1 }
}

spec fn stretch(start: Point, end: Point) -> Outline { Outline { start, end, matched: 0 } }

// It takes three matches in a row to end a passage.
spec fn with_stretch(all: [Outline], next: Outline) -> [Outline] {
  if all.last() is some(last) and next.start.book - last.end.book < 3 {
    matched = last.matched + next.start.book - last.end.book
    all[..all.size - 1] + [Outline { start: last.start, end: next.end, matched }]
  } else {
    all + [next]
  }
}

// Joins the words that lie between each match from `first` up to `end` and the match before it.
spec fn Reading.passages(self, first: Int, end: Int) -> [Outline] {
  decreases end - first

  if end <= first { return [] }
  (earlier, word) = (@passages(first, end - 1), end - 1)
  if not @is_match(word) or @last_match(word) == @pair_of(word) { return earlier }
  with_stretch(earlier, stretch(@last_match(word), @pair_of(word)))
}

spec fn listed(all: [Outline], min_words: Int) -> [Outline] {
  all.filter(passage => passage.is_listed(min_words))
}

// All the passages that a report has to list.
pub spec fn Reading.listed(self, min_words: Int) -> [Outline] {
  listed(@passages(0, @book.size + 1), min_words)
}

// Passages are in order and apart, and no unmatched book word before the last match is outside
// them.
pub proof fn Reading.passages_cover_slips(self, end: Int) {
  require end >= 0

  all = @passages(0, end)
  claim every passage in all {
    passage.start.book <= passage.end.book < @last_match(end).book
  }

  claim every k in 1..all.size { all[k - 1].end.book + 3 <= all[k].start.book }
  claim every word in 0..@last_match(end).book {
    @is_match(word) or any passage in all { passage.start.book <= word < passage.end.book }
  }

  decreases end

  if end > 0 { @passages_cover_slips(end - 1) }
}

// One run has three matches in a row from this book word on.
spec fn Reading.recovers(self, word: Int) -> Bool {
  run = @aligned.run(run_of(@aligned, word, @aligned.runs.size))
  run.start.book <= word
    and word + 3 <= min(run.start.book + run.size, @book.size)
    and @is_match(word)
    and @is_match(word + 1)
    and @is_match(word + 2)
}

// Where the first such matches from a book word on end. No passage reaches across that.
spec fn Reading.cut(self, word: Int) -> Int {
  claim result == @book.size + 1 or (word + 3 <= result <= @book.size and @recovers(result - 3))
  decreases @book.size - word

  if word >= @book.size {
    @book.size + 1
  } else if @recovers(word) {
    word + 3
  } else {
    @cut(word + 1)
  }
}

spec fn Reading.range_start(self, first: Int) -> Int {
  if first == 0 { 0 } else { @cut(first) }
}

pub spec fn Reading.listed_by_range(self, min_words: Int, first: Int, end: Int) -> [Outline] {
  listed(@passages(@range_start(first), @cut(end)), min_words)
}

// Ranges that meet, and cover the book, list each of its passages once and in order.
pub proof fn Reading.ranges_list_each_once(self, min_words: Int, ranges: [(Size, Size)]) {
  require @aligned.book_size == @book.size
  require ranges.size > 0 and ranges[0].0 == 0 and every range in ranges { range.0 <= range.1 }
  require every i in 1..ranges.size { 0 < ranges[i].0 == ranges[i - 1].1 }

  (first, end) = (ranges[ranges.size - 1].0, ranges[ranges.size - 1].1)
  found = ranges.flat_map(range => @listed_by_range(min_words, range.0, range.1))
  claim found == @listed_by_range(min_words, 0, end)
  claim if end == @book.size { found == @listed(min_words) }

  decreases ranges.size

  if ranges.size > 1 {
    @ranges_list_each_once(min_words, ranges[..ranges.size - 1])
    @cuts_rise(first, end)
    if @cut(first) < @cut(end) { @splits_at_cut(@cut(first), @cut(end)) }
  }
}

proof fn Reading.cuts_rise(self, word: Int, later: Int) {
  require word <= later
  claim @cut(word) <= @cut(later)
  decreases later - word

  if word < later { @cuts_rise(word + 1, later) }
}

proof fn Reading.splits_at_cut(self, cut: Int, end: Int) {
  require @aligned.book_size == @book.size, 3 <= cut <= min(end, @book.size), @recovers(cut - 3)
  claim @passages(0, end) == @passages(0, cut) + @passages(cut, end)
  claim @last_match(end).book >= cut
  decreases end

  index = run_of(@aligned, cut - 3, @aligned.runs.size)
  has_one_run(@aligned, index, cut - 2)
  has_one_run(@aligned, index, cut - 1)
  @passages_cover_slips(cut - 2)
  if cut < end { @splits_at_cut(cut, end - 1) }
}

proof fn Reading.has_no_cut_in_gap(self, index: Size, first: Int, end: Int) {
  require @fits(), index <= @aligned.runs.size, first <= end
  require first == end or @is_in_gap(index, first, end)
  claim @cut(first) == @cut(end)
  decreases end - first

  if first < end {
    has_one_run(@aligned, index, first)
    @has_no_cut_in_gap(index, first + 1, end)
  }
}

spec fn Reading.is_in_gap(self, index: Size, first: Int, end: Int) -> Bool {
  index <= @aligned.runs.size
    and @aligned.end_before(index).book <= first
    and end <= @aligned.run(index).start.book
}

spec fn Reading.follows_match(self, pair: Pair) -> Bool {
  0 < pair.book <= @book.size and @last_match(pair.book) == point(pair)
}

proof fn Reading.recovers_in_run(self, index: Size, word: Int) {
  run = @aligned.run(index)

  require @fits(), index < @aligned.runs.size, run.start.book <= word < run.start.book + run.size

  partner = run.start.heard + word - run.start.book
  claim @recovers(word)
    == (word + 3 <= run.start.book + run.size
      and @book[word] == @heard[partner]
      and @book[word + 1] == @heard[partner + 1]
      and @book[word + 2] == @heard[partner + 2])
  claim if @recovers(word) {
    @last_match(word + 3) == Point { book: word + 3, heard: partner + 3 }
  }

  has_one_run(@aligned, index, word)
  if word + 3 <= run.start.book + run.size { has_one_run(@aligned, index, word + 1) }
}

spec fn without_small_last(all: [Outline], min_words: Int) -> [Outline] {
  if all.last() is some(last) and not last.is_listed(min_words) { all[..all.size - 1] } else { all }
}

spec fn with_stretch_kept(kept: [Outline], next: Outline, min_words: Int) -> [Outline] {
  if kept.last() is some(last) and next.start.book - last.end.book < 3 {
    with_stretch(kept, next)
  } else {
    without_small_last(kept, min_words) + [next]
  }
}

// The small passages have been dropped, except for the last, which may yet grow.
spec fn is_kept(kept: [Outline], all: [Outline], min_words: Int) -> Bool {
  kept
    == if all.last() is some(last) { listed(all[..all.size - 1], min_words) + [last] } else { [] }
}

proof fn keeps_stretch(kept: [Outline], all: [Outline], next: Outline, min_words: Int) {
  require is_kept(kept, all, min_words)
  claim is_kept(with_stretch_kept(kept, next, min_words), with_stretch(all, next), min_words)
  claim without_small_last(kept, min_words) == listed(all, min_words)
}

spec fn Reading.has_got_to(
  self,
  word: Int,
  first: Int,
  start: Pair,
  kept: [Outline],
  min_words: Int,
) -> Bool {
  point(start) == @last_match(word) and is_kept(kept, @passages(first, word), min_words)
}

proof fn Reading.passes_gap(self, index: Size, from: Int, first: Int, end: Int) {
  require @fits(), from <= first <= end, first == end or @is_in_gap(index, first, end)
  claim @passages(from, end) == @passages(from, first) and @last_match(end) == @last_match(first)
  decreases end - first

  if first < end { @passes_gap(index, from, first, end - 1) }
}

proof fn Reading.passes_matches(self, index: Size, from: Int, pair: Pair, count: Int) {
  run = @aligned.run(index)

  require @fits(), index < @aligned.runs.size, from <= pair.book, count > 0
  require run.start.book <= pair.book and pair.book + count <= run.start.book + run.size
  require pair.heard - run.start.heard == pair.book - run.start.book
  require every i in 0..count { @book[pair.book + i] == @heard[pair.heard + i] }

  (start, earlier) = (@last_match(pair.book), @passages(from, pair.book))
  claim @last_match(pair.book + count)
    == Point { book: pair.book + count, heard: pair.heard + count }
  claim @passages(from, pair.book + count)
    == if start == point(pair) {
      earlier
    } else {
      with_stretch(earlier, stretch(start, point(pair)))
    }

  decreases count

  if count > 1 { @passes_matches(index, from, pair, count - 1) }
}
