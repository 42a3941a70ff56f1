// Guesses which runs of the book the narrator read. A wrong guess only costs time.
import parallel
import ./alignment { Pair, Run, WordId }
import ./phrases

// A landmark starts from this many matches in a row.
const phrase_size = 6

// Only one in this many of the book's phrases is indexed, since trying more heard ones costs less.
const stride = 16

// The index is slow to read, and isn't needed for a slip of fewer words than this.
const longest_slip = 16

const usual_share = 1 << 14

// Returns runs that are in order in both texts. A thread takes `share` heard words at once.
pub fn find(book: [WordId], heard: [WordId], share: Size = usual_share) -> List<Run> {
  require share > 0

  if book.size < phrase_size { return [] }
  index = Index.of(book)
  found = parallel.filled_by(heard.size.ceil_div(share), k => {
    follow(book, heard.first_items((k + 1) * share), k * share, index)
  })

  // A retake's run goes back over the end of the one before it.
  var runs = longest_rising(found.flatten()), book_end: Size = 0
  for edit run in runs {
    overlap = max(book_end - run.start.book, 0)
    run = Run { start: run.start.plus(overlap), size: run.size - overlap }
    book_end = run.end().book
  }

  runs
}

// Follows the narrator around the book, from the heard word at `first`.
simd fn follow(book: [WordId], heard: [WordId], first: Size, index: Index) -> List<Run> {
  var runs = List<Run>(), last = Pair { book: 0, heard: first }, lost: Size = 0
  while last.heard + lost + phrase_size <= heard.size {
    phrase = heard[last.heard + lost..][..phrase_size]
    word = locate(book, phrase, last.book, lost, index) else {
      lost += 1
      continue
    }

    seed = Pair { book: word, heard: last.heard + lost }
    before = reach_back(book[..seed.book], heard[last.heard..seed.heard])
    after = reach_on(book[seed.book..], heard[seed.heard..])
    runs.push(Run { start: seed.plus(-before), size: before + after })
    (last, lost) = (seed.plus(after), 0)
  }

  runs
}

// Finds a phrase that was heard `lost` words after the narrator was last at the book word `last`.
inline fn locate(book: [WordId], phrase: [WordId], last: Size, lost: Size, index: Index) -> Size? {
  require phrase.size == phrase_size

  // The words between were misheard, or one was dropped too, or they were extra.
  for guess in [last + lost, last + lost + 1, last] {
    if is_at(book, guess, phrase) { return guess }
  }

  if lost < longest_slip { return none }
  guess = index.guess(phrase)
  if is_at(book, guess, phrase) { guess } else { none }
}

// Counts the pairs from the start that match, apart from single misheard words.
inline fn reach_on(book: [WordId], heard: [WordId]) -> Size {
  var size: Size = 0
  loop {
    size += book[size..].common_prefix(heard[size..]).size
    if size + 1 >= min(book.size, heard.size) or book[size + 1] != heard[size + 1] { return size }
    size += 2
  }
}

// The same from the end.
inline fn reach_back(book: [WordId], heard: [WordId]) -> Size {
  var size: Size = 0
  for back in 1..=min(book.size, heard.size) {
    if book[book.size - back] == heard[heard.size - back] {
      size = back
    } else if back > size + 1 {
      break
    }
  }

  size
}

inline fn is_at(book: [WordId], start: Size, phrase: [WordId]) -> Bool {
  require phrase.size == phrase_size

  if start > book.size - phrase_size { return false }
  var difference: WordId = 0
  for i in 0..phrase_size { difference |= book[start + i] ^ phrase[i] }
  difference == 0
}

// A slot has the number of the last stride whose first phrase hashed to it.
type Index { slots: List<u32> } where slots.size > 0

fn Index.of(book: [WordId]) -> Index {
  var index = Index { slots: List.filled(phrases.table_size(2 * book.size / stride), 0) }
  for start in 0..book.size - phrase_size + 1 by stride {
    slot = index.slot_of(book[start..][..phrase_size])
    index.slots[slot] = u32.wrap(start / stride)
  }

  index
}

inline fn Index.guess(self, phrase: [WordId]) -> Size { stride * Int(@slots[@slot_of(phrase)]) }

inline fn Index.slot_of(self, phrase: [WordId]) -> Int {
  var hash: u32 = 0
  for i in 0..phrase_size { hash = phrases.stir(hash, phrase[i]) }
  phrases.scale(hash, u32(@slots.size))
}

// Runs whose ends rise in the book. `last` is the index of the last one.
data Chain { end: Size, words: Size, last: Size }

// Returns the chain that has the most words. Counting runs wouldn't do: spoken numbers share long
// phrases, so a few dozen short wrong runs could outvote the few long ones of a perfect reading.
fn longest_rising(runs: [Run]) -> List<Run> {
  // Each chain in `best` has more words than any that ends earlier. `before` has the run before
  // each one, in the best chain that it ends.
  var best = List<Chain>(), before = List<Size?>()
  for last, run in runs {
    end = run.end().book
    place = best.partition_point(chain => chain.end < end)
    words = (best.get(place - 1)?.words else 0) + run.size
    before.push(best.get(place - 1)?.last)
    best.remove_range(place, place + best[place..].partition_point(chain => chain.words <= words))
    best.insert(place, Chain { end, words, last })
  }

  var chain = List<Run>(), next = best.last()?.last
  while next is some(index) {
    chain.push(runs[index])
    next = before[index]
  }

  chain.reverse()
  chain
}
