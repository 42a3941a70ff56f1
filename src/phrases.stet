// Counts how often each short phrase occurs in the book, in under two bytes for each word.
import ./alignment { WordId }

pub type PhraseSize = Int where 2 <= it <= 8

// A hash of the last few words. Each new word pushes the oldest one's bits out of the top.
pub inline fn roll(hash: u64, word: WordId, size: PhraseSize) -> u64 {
  (hash <<% (63 / size + 1)) ^ u64(word)
}

// Spreads a hash's bits.
pub inline fn mix(hash: u64) -> u64 {
  golden_ratio: u64 = 0x9e37_79b9_7f4a_7c15
  (hash *% golden_ratio) ^ hash.mul_high(golden_ratio)
}

// Each phrase has two bits in one slot. They're set in `once` when it's first met, and in `again`
// after that. Phrases can share bits, so a count may be too high, but it's never too low.
data Slot { once: u32 = 0, again: u32 = 0 }

const phrases_per_slot = 8

pub type Phrases { size: PhraseSize, slots: List<Slot> } where slots.size > 0

pub simd fn Phrases.of(book: [WordId], size: PhraseSize) -> Phrases {
  var slots = List.filled(book.size / phrases_per_slot + 1, Slot {}), hash: u64 = 0
  for word in book {
    hash = roll(hash, word, size)
    (at, bits) = locate(hash, slots.size)
    edit slot = slots[at]
    slot.again |= bits & (u32(0) -% u32(Int(slot.once & bits == bits)))
    slot.once |= bits
  }

  Phrases { size, slots }
}

inline fn locate(hash: u64, slots: Size) -> (Int, u32) {
  mixed = mix(hash)
  (
    Int(mixed.mul_high(u64(slots))),
    (u32(1) << Int(mixed & 31)) | (u32(1) << Int((mixed >> 5) & 31)),
  )
}

// For each word from `start` on, says how often the book may have the phrase that ends with it:
// 0, 1, or 2 for any more.
pub simd fn Phrases.counts(self, words: [WordId], start: Size) -> List<u8> {
  require start <= words.size

  var hash: u64 = 0
  for word in words[..start].last_items(@size) { hash = roll(hash, word, @size) }
  var counts = List<u8>.filled(words.size - start, 0)
  for i, word in words[start..] {
    hash = roll(hash, word, @size)
    (at, bits) = locate(hash, @slots.size)
    slot = @slots[at]
    counts[i] = u8(Int(slot.once & bits == bits) + Int(slot.again & bits == bits))
  }

  counts
}
