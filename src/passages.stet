// Finds the places where the narration departs from the book, for a person to check.
import json { Json }
import ./alignment { Alignment, Pair, WordId }

pub type Kind = skipped | retake | extra | misheard

pub Kind is Json

// It takes this many matches in a row to end a passage, since fewer may be chance.
const matches_to_recover = 3

// It has the book words and the heard words from `start` up to `end`, which may be none of either.
// It starts and ends with words that have no match.
pub type Passage {
  pub readonly start: Pair,
  pub readonly end: Pair,
  misheard: Size,
  matched: Size = 0,
}

fn Passage.unmatched_book_words(self) -> Int { @end.book - @start.book - @matched }

fn Passage.unmatched_heard_words(self) -> Int { @end.heard - @start.heard - @matched }

fn Passage.size(self) -> Int { max(@unmatched_book_words(), @unmatched_heard_words()) }

// Returns the passages that have at least `min_words` unmatched words in the book or the
// transcript. It looks at the book words from about `first` to about `end`, such that ranges that
// meet get each passage once.
pub fn find(
  aligned: Alignment,
  book: [WordId],
  heard: [WordId],
  min_words: Int,
  first: Size,
  end: Size,
) -> List<Passage> {
  start = if first == 0 {
    Pair { book: 0, heard: 0 }
  } else {
    recovery(aligned, book, heard, first, end) else return []
  }

  stop = recovery(aligned, book, heard, end, book.size) else aligned.end()
  var found = List<Passage>()
  between_matches(aligned, book, heard, start, stop, next => {
    if edit found.last() is some(last) and next.start.book - last.end.book < matches_to_recover {
      last.matched += next.start.book - last.end.book
      last.misheard += next.misheard
      last.end = next.end
    } else {
      drop_last_if_small(edit found, min_words)
      found.push(next)
    }
  })

  drop_last_if_small(edit found, min_words)
  found
}

fn drop_last_if_small(edit found: List<Passage>, min_words: Int) {
  if found.last() is some(last) and last.size() < min_words { found.pop() }
}

// Returns the end of the first matches that no passage can reach across, of those that start at a
// book word from `first` up to `end`.
fn recovery(aligned: Alignment, book: [WordId], heard: [WordId], first: Size, end: Size) -> Pair? {
  for run in aligned.runs_from(first) {
    if run.start.book >= end { break }
    for word in max(first, run.start.book)..min(end, run.end().book - matches_to_recover + 1) {
      pair = run.start.plus(word - run.start.book)
      if book[word..].starts_with(heard[pair.heard..][..matches_to_recover]) {
        return pair.plus(matches_to_recover)
      }
    }
  }

  none
}

// Visits each stretch that has no match, between two points that the alignment goes through.
fn between_matches(
  aligned: Alignment,
  book: [WordId],
  heard: [WordId],
  from: Pair,
  stop: Pair,
  visit: fn(Passage),
) {
  var start = from, misheard: Size = 0
  for run in aligned.runs_from(from.book) {
    if run.start.book >= stop.book { break }
    var pair = if run.start.book < from.book { from } else { run.start }
    end = if run.end().book > stop.book { stop } else { run.end() }
    loop {
      matches = book[pair.book..end.book].common_prefix(heard[pair.heard..end.heard]).size
      if matches > 0 {
        if pair != start { visit(Passage { start, end: pair, misheard }) }
        pair = pair.plus(matches)
        (start, misheard) = (pair, 0)
      }

      if pair == end { break }
      misheard += 1
      pair = pair.plus(1)
    }
  }

  if stop != start { visit(Passage { start, end: stop, misheard }) }
}

// A passage is named for what most of its unmatched words are.
pub fn Passage.kind(self, book: [WordId], heard: [WordId]) -> Kind {
  skipped = @unmatched_book_words() - @misheard
  extra = @unmatched_heard_words() - @misheard
  if skipped > extra + @misheard { return :skipped }
  if extra <= skipped + @misheard { return :misheard }
  if @repeats_book(book, heard) { :retake } else { :extra }
}

// Returns true if at least half of the heard words are next to a word that they're also next to in
// the nearby part of the book. Single words would prove little, as the common ones are everywhere.
fn Passage.repeats_book(self, book: [WordId], heard: [WordId]) -> Bool {
  count = @end.heard - @start.heard
  reach = count + 1
  nearby = book[max(@start.book - reach, 0)..min(@end.book + reach, book.size)]
  var neighbors = Set<(WordId, WordId)>()
  for i in 1..nearby.size { neighbors.add((nearby[i - 1], nearby[i])) }

  var repeated = 0
  for at in @start.heard..@end.heard {
    follows = at > 0 and neighbors.has((heard[at - 1], heard[at]))
    leads = at + 1 < heard.size and neighbors.has((heard[at], heard[at + 1]))
    if follows or leads { repeated += 1 }
  }

  2 * repeated >= count
}
