// Guesses where the narrator is in the book, every few dozen words. A wrong guess only costs time.
import ./alignment { Pair, WordId }
import ./phrases

// A landmark is the middle of this many matches in a row.
const phrase_size = 6

// Only one in this many of the book's phrases is indexed, since trying more heard ones costs less.
const stride = 16

// Returns pairs that rise in both texts, and are at least `spacing` heard words apart.
pub fn find(book: [WordId], heard: [WordId], spacing: Size) -> List<Pair> {
  require spacing > 0

  if book.size < phrase_size { return [] }
  index = Index.of(book)
  var found = List<Pair>(), at = Pair { book: 0, heard: 0 }
  while at.heard + phrase_size <= heard.size {
    // The narrator has most likely kept going, or dropped one word.
    phrase = heard[at.heard..][..phrase_size]
    if not is_at(book, at.book, phrase) {
      guess = if is_at(book, at.book + 1, phrase) { at.book + 1 } else { index.guess(phrase) }
      if not is_at(book, guess, phrase) {
        at = at.plus(1)
        continue
      }

      at.book = guess
    }

    found.push(at.plus(phrase_size / 2))
    at = at.plus(spacing)
  }

  longest_rising(found)
}

inline fn is_at(book: [WordId], start: Size, phrase: [WordId]) -> Bool {
  require phrase.size == phrase_size

  if start > book.size - phrase_size { return false }
  var difference: WordId = 0
  for i in 0..phrase_size { difference |= book[start + i] ^ phrase[i] }
  difference == 0
}

// A slot has the number of the last stride whose first phrase hashed to it.
type Index { slots: List<u32> } where slots.size > 0

fn Index.of(book: [WordId]) -> Index {
  var index = Index { slots: List.filled(2 * book.size / stride + 1, 0) }
  for start in 0..book.size - phrase_size + 1 by stride {
    slot = index.slot_of(book[start..][..phrase_size])
    index.slots[slot] = u32.wrap(start / stride)
  }

  index
}

inline fn Index.guess(self, phrase: [WordId]) -> Size { stride * Int(@slots[@slot_of(phrase)]) }

inline fn Index.slot_of(self, phrase: [WordId]) -> Int {
  var hash: u64 = 0
  for i in 0..phrase_size { hash = phrases.roll(hash, phrase[i], phrase_size) }
  Int(phrases.mix(hash).mul_high(u64(@slots.size)))
}

// Keeps as many of the pairs as can be, such that their book words rise (patience sorting).
fn longest_rising(pairs: [Pair]) -> List<Pair> {
  // `ends[n]` is the lowest book word that ends a chain of n + 1 pairs, and `places` has each
  // pair's place in the longest chain that it ends.
  var ends = List<Size>(), places = List<Size>()
  for pair in pairs {
    if ends.last() is some(last) and pair.book <= last {
      place = ends.partition_point(end => end < pair.book)
      ends[place] = pair.book
      places.push(place)
    } else {
      places.push(ends.size)
      ends.push(pair.book)
    }
  }

  var chain = List<Pair>()
  for i, place in reverse places {
    if place == ends.size - 1 - chain.size { chain.push(pairs[i]) }
  }

  chain.reverse()
  chain
}
