// Counts how often each short phrase occurs in the book, in one byte for each word.
import ./alignment { WordId }

pub type PhraseSize = Int where 2 <= it <= 8

// A phrase's hash is 0 with each of its words stirred in.
pub inline fn stir(hash: u32, word: WordId) -> u32 { (hash.rotate_left(15) ^ word) *% 0x9e37_79b1 }

// Returns a place in a table of this size, from a hash's high bits.
pub inline fn scale(hash: u32, size: u32) -> u32 { u32((u64(hash) * u64(size)) >> 32) }

// Returns a size for such a table. A larger one would have slots that no hash leads to.
pub fn table_size(wanted: Size) -> u32 { u32(wanted.clamp(1, Int(u32.max_value()))) }

// Each phrase has two bits in one slot. They're set in `once` when it's first met, and in `again`
// after that. Phrases can share bits, so a count may be too high, but it's never too low.
data Slot { once: u32 = 0, again: u32 = 0 }

const phrases_per_slot = 8
const min_slots = 256

pub type Phrases { size: PhraseSize, slots: List<Slot> }

pub simd fn Phrases.of(book: [WordId], size: PhraseSize) -> Phrases {
  var slots = List.filled(table_size(max(book.size / phrases_per_slot, min_slots)), Slot {})
  each_phrase(book, 0, size, u32(slots.size), (_, at, bits) => {
    edit slot = slots[at]
    slot.again |= bits & (u32(0) -% u32(Int(slot.once & bits == bits)))
    slot.once |= bits
  })

  Phrases { size, slots }
}

// For each word from `start` on, says how often the book may have the phrase that ends with it:
// 0, 1, or 2 for any more.
pub simd fn Phrases.counts(self, words: [WordId], start: Size) -> List<u8> {
  require start <= words.size

  var counts = List<u8>.filled(words.size - start, 0)
  slots = @slots[..]
  each_phrase(words, start, @size, u32(slots.size), (end, at, bits) => {
    slot = slots[at]
    counts[end - start] = u8(Int(slot.once & bits == bits) + Int(slot.again & bits == bits))
  })

  counts
}

// Phrases are hashed this many at a time, with vectors.
const block_size = 256

// Visits each word from `start` on that ends a whole phrase, with the phrase's slot and bits.
inline fn each_phrase(
  words: [WordId],
  start: Size,
  size: PhraseSize,
  slots: u32,
  visit: fn(Size, u32, u32),
) {
  var hashes = [u32(0); block_size], bits = [u32(0); block_size]
  for first in max(start, size - 1)..words.size by block_size {
    count = min(words.size - first, block_size)
    hashes.fill(0)
    for back in reverse 0..size {
      for i, word in words[first - back..][..count] { hashes[i] = stir(hashes[i], word) }
    }

    for i in 0..block_size {
      spread = stir(hashes[i], 0)
      bits[i] = (u32(1) << Int(spread >> 27)) | (u32(1) << Int((spread >> 22) & 31))
      hashes[i] = scale(hashes[i], slots)
    }

    for i in 0..count { visit(first + i, hashes[i], bits[i]) }
  }
}
