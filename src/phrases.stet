// Counts how often each short phrase occurs in the book, in one byte for each word.
part phrases_proof

import ./alignment { WordId }
import ./paths { streak }

pub type PhraseSize = Int where 2 <= it <= 8

// A phrase's hash is 0 with each of its words stirred in.
pub inline fn stir(hash: u32, word: WordId) -> u32 { (hash.rotate_left(15) ^ word) *% 0x9e37_79b1 }

// Returns a place in a table of this size, from a hash's high bits.
pub inline fn scale(hash: u32, size: u32) -> u32 { u32((u64(hash) * u64(size)) >> 32) }

// Returns a size for such a table. A larger one would have slots that no hash leads to.
pub fn table_size(wanted: Size) -> u32 { u32(wanted.clamp(1, Int(u32.max_value()))) }

// Each phrase has two bits in one slot. They're set in `once` when it's first met, and in `again`
// after that. Phrases can share bits, so a count may be too high, but it's never too low.
data Slot { once: u32 = 0, again: u32 = 0 }

const phrases_per_slot = 8
const min_slots = 256

pub type Phrases { size: PhraseSize, slots: List<Slot> } where 0 < slots.size <= u32.max_value()

pub simd fn Phrases.of(book: [WordId], size: PhraseSize) -> Phrases {
  claim result.are_of(book, size)

  var slots = List.filled(table_size(max(book.size / phrases_per_slot, min_slots)), Slot {})
  var block = Block {}, first = size - 1
  while first < book.size {
    count = block.hash(book, first, size, u32(slots.size), book.size)
    for i in 0..count {
      spec before = slots
      slots[block.places[i]].note(block.bits[i])
      proof noting_keeps_all(before, slots, book, size, first + i)
    }

    first += count
  }

  Phrases { size, slots }
}

inline fn Slot.note(edit self, bits: u32) {
  claim @is_noted_from(old self, bits)

  @again |= bits & (u32(0) -% u32(Int(@once & bits == bits)))
  @once |= bits
}

// For each word from `start` on, says how often the book may have the phrase that ends with it:
// 0, 1, or 2 for any more.
pub simd fn Phrases.counts(self, words: [WordId], start: Size, end: Size) -> List<u8> {
  require start <= end <= words.size
  claim result.size == end - start
  claim every i, count in result { count == @count(words, start + i) }

  var counts = List<u8>.filled(end - start, 0), block = Block {}, first = max(start, @size - 1)
  slots = @slots[..]
  while first < end {
    invariant every k, count in counts {
      count == if start + k < first { @count(words, start + k) } else { 0 }
    }

    count = block.hash(words, first, @size, u32(slots.size), end)
    for i in 0..count {
      invariant every k, found in counts {
        found == if start + k < first + i { @count(words, start + k) } else { 0 }
      }

      (slot, bits) = (slots[block.places[i]], block.bits[i])
      counts[first + i - start] = u8(Int(slot.once & bits == bits) + Int(slot.again & bits == bits))
    }

    first += count
  }

  counts
}

// Phrases are hashed this many at a time, with vectors.
const block_size = 256

// The slots and the bits of some phrases in a row.
type Block {
  places: [u32; block_size] = [0; block_size],
  bits: [u32; block_size] = [0; block_size],
}

// Hashes the phrases that end with the words from `first` on, and returns how many it did.
inline fn Block.hash(
  edit self,
  words: [WordId],
  first: Size,
  size: PhraseSize,
  slots: u32,
  end: Size,
) -> Size {
  require size - 1 <= first < end <= words.size
  claim result == min(end - first, block_size)
  claim every i in 0..result {
    @places[i] == scale(hash_of(words, first + i, size), slots)
      and @bits[i] == bits_of(hash_of(words, first + i, size))
  }

  count = min(end - first, block_size)
  var hashes = [u32(0); block_size]
  for back in reverse 0..size {
    invariant every i in 0..count { hashes[i] == hash_of(words, first + i - back, size - back) }

    for i, word in words[first - back..][..count] { hashes[i] = stir(hashes[i], word) }
  }

  for i in 0..block_size {
    @bits[i] = bits_of(hashes[i])
    @places[i] = scale(hashes[i], slots)
  }

  count
}

inline fn bits_of(hash: u32) -> u32 {
  spread = stir(hash, 0)
  (u32(1) << Int(spread >> 27)) | (u32(1) << Int((spread >> 22) & 31))
}
