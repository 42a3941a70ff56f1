// Finds the places where the narration departs from the book, for a person to check.
part passages_proof

import json { Json }
import ./alignment { Alignment, Pair, WordId, has_one_run, partner_of, run_of }
import ./paths { Point, origin, point }

pub type Kind = skipped | retake | extra | misheard

pub Kind is Json

// It takes this many matches in a row to end a passage, since fewer may be chance.
const matches_to_recover = 3

// It has the book words and the heard words from `start` up to `end`, which may be none of either.
// It starts and ends with words that have no match.
pub type Passage {
  pub readonly start: Pair,
  pub readonly end: Pair,
  misheard: Size,
  matched: Size = 0,
}

fn Passage.unmatched_book_words(self) -> Int { @end.book - @start.book - @matched }

fn Passage.unmatched_heard_words(self) -> Int { @end.heard - @start.heard - @matched }

fn Passage.size(self) -> Int { max(@unmatched_book_words(), @unmatched_heard_words()) }

// Returns the passages that have at least `min_words` unmatched words in the book or the
// transcript. It looks at the book words from about `first` to about `end`, such that ranges that
// meet get each passage once.
pub fn find(
  aligned: Alignment,
  book: [WordId],
  heard: [WordId],
  min_words: Int,
  first: Size,
  end: Size,
) -> List<Passage> {
  spec reading = Reading { aligned, book, heard }
  proved require reading.fits() and first <= end <= book.size
  claim outlines(result) == reading.listed_by_range(min_words, first, end)

  start = if first == 0 {
    Pair { book: 0, heard: 0 }
  } else {
    recovery(aligned, book, heard, first, end) else return []
  }

  stop = recovery(aligned, book, heard, end, book.size)
  var found = between(aligned, book, heard, min_words, start, stop)
  drop_last_if_small(edit found, min_words)
  found
}

fn drop_last_if_small(edit found: List<Passage>, min_words: Int) {
  claim outlines(found) == without_small_last(outlines(old found), min_words)

  if found.last() is some(last) and last.size() < min_words { found.pop() }
}

// Adds a stretch that has no match. It's part of the last passage unless enough matches came
// between.
fn add(edit found: List<Passage>, next: Passage, min_words: Int) {
  proved require next.matched == 0
  claim outlines(found) == with_stretch_kept(outlines(old found), next.outline(), min_words)

  if edit found.last() is some(last) and next.start.book - last.end.book < matches_to_recover {
    last.matched += next.start.book - last.end.book
    last.misheard += next.misheard
    last.end = next.end
  } else {
    drop_last_if_small(edit found, min_words)
    found.push(next)
  }
}

// Returns the end of the first matches that no passage can reach across, of those that start at a
// book word from `first` up to `end`.
fn recovery(aligned: Alignment, book: [WordId], heard: [WordId], first: Size, end: Size) -> Pair? {
  spec reading = Reading { aligned, book, heard }
  proved require reading.fits() and first <= end <= book.size
  claim if result is some(pair) {
    pair.book == reading.cut(first) < end + matches_to_recover and reading.follows_match(pair)
  } else {
    reading.cut(first) == reading.cut(end)
  }

  for index in aligned.runs.size - aligned.runs_from(first).size..aligned.runs.size {
    invariant reading.cut(first)
      == reading.cut(min(max(first, aligned.end_before(index).book), end))

    run = aligned.runs[index]
    proof reading.has_no_cut_in_gap(
      index,
      min(max(first, aligned.end_before(index).book), end),
      min(max(first, run.start.book), end),
    )
    if run.start.book >= end { return none }
    for word in max(first, run.start.book)..min(end, run.end().book) {
      invariant reading.cut(first) == reading.cut(min(word, end))

      pair = run.start.plus(word - run.start.book)
      proof reading.recovers_in_run(index, word)
      if word + matches_to_recover <= run.end().book
          and book[word..].starts_with(heard[pair.heard..][..matches_to_recover]) {
        return pair.plus(matches_to_recover)
      }
    }
  }

  none
}

// Returns the passages between two points that the alignment goes through, or from one to its end.
// The last may be too small.
fn between(
  aligned: Alignment,
  book: [WordId],
  heard: [WordId],
  min_words: Int,
  from: Pair,
  until: Pair?,
) -> List<Passage> {
  spec reading = Reading { aligned, book, heard }
  proved require reading.fits() and (point(from) == origin() or reading.follows_match(from))
  proved require if until is some(pair) { from.book <= pair.book and reading.follows_match(pair) }
  claim is_kept(
    outlines(result),
    reading.passages(from.book, until?.book else book.size + 1),
    min_words,
  )

  stop = until else aligned.end()
  var found = List<Passage>(), start = from, misheard: Size = 0
  spec var done = from.book
  for index in aligned.runs.size - aligned.runs_from(from.book).size..aligned.runs.size {
    invariant done == min(max(from.book, aligned.end_before(index).book), stop.book)
    invariant reading.has_got_to(done, from.book, start, outlines(found), min_words)

    run = aligned.runs[index]
    proof reading.passes_gap(index, from.book, done, min(max(done, run.start.book), stop.book))
    spec done = min(max(done, run.start.book), stop.book)
    if run.start.book >= stop.book { break }
    var pair = run.start.plus(max(from.book - run.start.book, 0))
    end = run.start.plus(min(run.size, stop.book - run.start.book))
    loop {
      invariant run.start.book <= pair.book <= end.book and from.book <= pair.book
      invariant pair.heard - run.start.heard == pair.book - run.start.book
      invariant reading.has_got_to(pair.book, from.book, start, outlines(found), min_words)

      matches = book[pair.book..end.book].common_prefix(heard[pair.heard..end.heard]).size
      if matches > 0 {
        proof reading.passes_matches(index, from.book, pair, matches)
        proof keeps_stretch(
          outlines(found),
          reading.passages(from.book, pair.book),
          stretch(point(start), point(pair)),
          min_words,
        )
        if pair != start {
          add(edit found, Passage { start, end: pair, misheard }, min_words)
        }

        pair = pair.plus(matches)
        (start, misheard) = (pair, 0)
      }

      if pair == end { break }
      proof has_one_run(aligned, index, pair.book)
      prove not reading.is_match(pair.book)
      misheard += 1
      pair = pair.plus(1)
    }

    spec done = end.book
  }

  proof if done < stop.book {
    reading.passes_gap(aligned.runs.size, from.book, done, stop.book)
  }

  proof keeps_stretch(
    outlines(found),
    reading.passages(from.book, stop.book),
    stretch(point(start), point(stop)),
    min_words,
  )
  if stop != start {
    add(edit found, Passage { start, end: stop, misheard }, min_words)
  }

  found
}

// A passage is named for what most of its unmatched words are.
pub fn Passage.kind(self, book: [WordId], heard: [WordId]) -> Kind {
  skipped = @unmatched_book_words() - @misheard
  extra = @unmatched_heard_words() - @misheard
  if skipped > extra + @misheard { return :skipped }
  if extra <= skipped + @misheard { return :misheard }
  if @repeats_book(book, heard) { :retake } else { :extra }
}

// Returns true if at least half of the heard words are next to a word that they're also next to in
// the nearby part of the book. Single words would prove little, as the common ones are everywhere.
fn Passage.repeats_book(self, book: [WordId], heard: [WordId]) -> Bool {
  count = @end.heard - @start.heard
  reach = count + 1
  nearby = book[max(@start.book - reach, 0)..min(@end.book + reach, book.size)]
  var neighbors = Set<(WordId, WordId)>()
  for i in 1..nearby.size { neighbors.add((nearby[i - 1], nearby[i])) }

  var repeated = 0
  for at in @start.heard..@end.heard {
    follows = at > 0 and neighbors.has((heard[at - 1], heard[at]))
    leads = at + 1 < heard.size and neighbors.has((heard[at], heard[at + 1]))
    if follows or leads { repeated += 1 }
  }

  2 * repeated >= count
}
