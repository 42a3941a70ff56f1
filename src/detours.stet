// The proof of the argument at the top of pins.stet. Nothing here is built into the program.
import ./paths { Path, Texts, streak }

// A draft, and a ceiling for each heard word. Scores are doubled.
pub spec data Trial {
  texts: Texts,
  draft: Path,
  ceilings: List<Int>,
  phrase_size: Int,
  low_ceiling: Int,
}

pub spec fn Trial.ceiling(self, word: Int) -> Int { @ceilings.get(word) else 0 }

// How far so many matches in a row can beat their ceilings.
pub spec fn Trial.streak_gain(self, matches: Int) -> Int {
  min(matches, @phrase_size - 1) * (8 - @low_ceiling)
}

pub spec fn Trial.head_start(self) -> Int { (@phrase_size - 1) * (8 - @low_ceiling) }

// The ceiling is a match's gain if a whole phrase ends at these two words, unless the draft pairs
// them.
pub spec fn Trial.allows_for(self, book_word: Int, word: Int) -> Bool {
  streak(@texts.book, book_word + 1, @texts.heard, word + 1) < @phrase_size
    or @draft.has(book_word, word)
    or @ceiling(word) == 8
}

pub spec fn Trial.is_fair(self) -> Bool {
  @texts.allow(@draft)
    and @phrase_size >= 2
    and 0 <= @low_ceiling <= 8
    and @head_start() <= min(@low_ceiling + 4, 10)
    and (every word in 0..@texts.heard.size { @ceiling(word) >= @low_ceiling })
    and every word in 0..@texts.heard.size {
      every book_word in 0..@texts.book.size { @allows_for(book_word, word) }
    }
}

pub spec fn Trial.ceilings_before(self, word: Int) -> Int {
  if word <= 0 { 0 } else { @ceilings_before(word - 1) + @ceiling(word - 1) }
}

// A path's lead over the ceilings, before a heard word.
pub spec fn Trial.lead_of(self, path: Path, word: Int) -> Int {
  2 * @texts.score_before(path, word) - @ceilings_before(word)
}

// The draft's lead before a heard word, and then after any book words that it skips there.
pub spec fn Trial.lead(self, word: Int) -> Int { @lead_of(@draft, word) }

pub spec fn Trial.lead_at(self, word: Int) -> Int { @lead(word) - 2 * @draft.skip_cost(word) }

// It takes a gap to leave the draft or come back to it, except where the draft has one itself.
pub spec fn Trial.toll(self, word: Int) -> Int {
  if @draft.is_paired(word - 1) and @draft.at(word + 1) == @draft.at(word) + 1 { 10 } else { 0 }
}

pub spec fn Trial.leaves_below(self, word: Int, peak: Int) -> Bool {
  if @draft.is_paired(word - 1) { @lead(word) - @toll(word) <= peak }
}

pub spec fn Trial.returns_above(self, word: Int, trough: Int) -> Bool {
  if @draft.is_paired(word) { @lead_at(word) + @toll(word) >= trough }
}

// No way off the draft before one of these heard words is higher than `peak`.
pub spec fn Trial.has_peak(self, first: Int, end: Int, peak: Int) -> Bool {
  every word in first..end { @leaves_below(word, peak) }
}

// No way back to the draft at one of these heard words is lower than `trough`.
pub spec fn Trial.has_trough(self, first: Int, end: Int, trough: Int) -> Bool {
  every word in first..end { @returns_above(word, trough) }
}

pub proof fn Trial.shows_pin(self, book_word: Int, word: Int, peak: Int, trough: Int) {
  require @is_fair(), 0 <= word < @texts.heard.size, @draft.has(book_word, word)
  require @has_peak(0, word + 1, peak), @has_trough(word + 1, @texts.heard.size + 1, trough)
  require trough - peak > @head_start()
  claim @texts.is_pin(book_word, word)

  prove every path: Path {
    if @texts.allow(path) and not path.has(book_word, word) { not @texts.is_best(path) }
  } by {
    (first, end) = (@detour_start(path, word), @detour_end(path, word))
    @texts.never_falls(@draft, first, word)

    // The detour loses to the draft, so the path would do better with the draft in its place.
    @detour_loses(path, first, end)
    @mending_gains(path, first, end)
  }
}

spec fn Trial.shares(self, path: Path, word: Int) -> Bool {
  path.is_paired(word) and @draft.has(path.at(word + 1) - 1, word)
}

// The heard words around `word` at which a path shares no pair with the draft.
spec fn Trial.detour_start(self, path: Path, word: Int) -> Int {
  require word >= 0
  claim 0 <= result <= word and (result == 0 or @shares(path, result - 1))
  claim every between in result..word { not @shares(path, between) }

  if word == 0 or @shares(path, word - 1) { word } else { @detour_start(path, word - 1) }
}

spec fn Trial.detour_end(self, path: Path, word: Int) -> Int {
  require word <= @texts.heard.size
  claim word <= result <= @texts.heard.size
  claim result == @texts.heard.size or @shares(path, result)
  claim every between in word..result { not @shares(path, between) }
  decreases @texts.heard.size - word

  if word == @texts.heard.size or @shares(path, word) { word } else { @detour_end(path, word + 1) }
}

spec fn Trial.is_detour(self, path: Path, first: Int, end: Int) -> Bool {
  @texts.allow(path)
    and 0 <= first < end <= @texts.heard.size
    and @shares(path, first - 1)
    and every word in first..end { not @shares(path, word) }
}

// The most that a detour from `first` can have beaten the ceilings by, apart from its toll.
spec fn Trial.most_ahead(self, path: Path, first: Int, end: Int) -> Int {
  if path.is_paired(end - 1) {
    @streak_gain(streak(@texts.book, path.at(end), @texts.heard, end))
  } else if path.at(end) == path.at(first) {
    0
  } else {
    @head_start() - 10
  }
}

proof fn Trial.streak_gains(self, matches: Int) {
  require @phrase_size >= 2, @low_ceiling <= 8, matches >= 0
  claim 0 <= @streak_gain(matches) <= @head_start() and @streak_gain(0) == 0
  claim @streak_gain(matches + 1)
    == @streak_gain(matches) + if matches + 1 < @phrase_size { 8 - @low_ceiling } else { 0 }
  claim @streak_gain(matches + 1) >= 8 - @low_ceiling
}

proof fn Trial.detour_is_capped(self, path: Path, first: Int, end: Int) {
  require @is_fair(), @is_detour(path, first, end)
  claim @lead_of(path, end) - @lead_of(path, first) + @toll(first) <= @most_ahead(path, first, end)
  decreases end

  word = end - 1
  if word > first { @detour_is_capped(path, first, word) }
  @streak_gains(streak(@texts.book, path.at(word), @texts.heard, word))
}

// Over a detour, a path falls behind the draft if the draft's lead grows by over a head start.
proof fn Trial.detour_loses(self, path: Path, first: Int, end: Int) {
  require @is_fair(), @is_detour(path, first, end), @shares(path, end)
  require @draft.at(first) < @draft.at(end)
  require @lead_at(end) + @toll(end) - (@lead(first) - @toll(first)) > @head_start()
  claim @texts.score_before(path, end + 1) - @texts.score_before(path, first)
    < @texts.score_before(@draft, end + 1) - @texts.score_before(@draft, first)

  @detour_is_capped(path, first, end)
  @streak_gains(streak(@texts.book, path.at(end), @texts.heard, end))
}

// The path, with the draft in place of its detour.
spec fn Trial.mended(self, path: Path, first: Int, end: Int) -> Path {
  opaque

  claim result.reached.size == path.reached.size
  claim every word in -1..path.reached.size {
    result.at(word)
      == if 0 <= word and first < word <= end { @draft.at(word) } else { path.at(word) }
  }

  Path {
    reached: range_list(0, path.reached.size)
      .map(word => if first < word <= end { @draft.at(word) } else { path.at(word) }),
  }
}

proof fn Trial.mending_gains(self, path: Path, first: Int, end: Int) {
  require @texts.allow(@draft), @is_detour(path, first, end), @shares(path, end)
  require @texts.score_before(path, end + 1) - @texts.score_before(path, first)
    < @texts.score_before(@draft, end + 1) - @texts.score_before(@draft, first)
  claim not @texts.is_best(path)

  better = @mended(path, first, end)
  prove @texts.allow(better)
  scores_alike(@texts, better, path, 0, first)
  scores_alike(@texts, better, @draft, first, end + 1)
  scores_alike(@texts, better, path, end + 1, @texts.heard.size + 1)
}

proof fn scores_alike(texts: Texts, one: Path, other: Path, first: Int, end: Int) {
  require 0 <= first <= end, one.is_paired(first - 1) == other.is_paired(first - 1)
  require every word in first..end + 1 { one.at(word) == other.at(word) }
  claim texts.score_before(one, end) - texts.score_before(one, first)
    == texts.score_before(other, end) - texts.score_before(other, first)
  decreases end

  if first < end { scores_alike(texts, one, other, first, end - 1) }
}
