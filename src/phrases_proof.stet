// Proves that a phrase's count is never too low.
part of phrases

// The hash of the phrase that ends with the word at `last`.
spec fn hash_of(words: [WordId], last: Int, size: Int) -> u32 {
  if size <= 0 {
    0
  } else {
    stir(hash_of(words, last - 1, size - 1), words.get(last) else 0)
  }
}

spec fn has_bits(set: u32, bits: u32) -> Bool { set & bits == bits }

spec fn slot_of(slots: [Slot], hash: u32) -> Slot {
  slots.get(scale(hash, u32.of(slots.size) else 0)) else Slot {}
}

spec fn is_met(slots: [Slot], hash: u32) -> Bool {
  has_bits(slot_of(slots, hash).once, bits_of(hash))
}

spec fn is_met_again(slots: [Slot], hash: u32) -> Bool {
  has_bits(slot_of(slots, hash).again, bits_of(hash))
}

pub spec fn Phrases.count(self, words: [WordId], last: Int) -> Int {
  hash = hash_of(words, last, @size)
  if last < @size - 1 { 0 } else { Int(is_met(@slots, hash)) + Int(is_met_again(@slots, hash)) }
}

pub spec fn Phrases.are_of(self, book: [WordId], size: Int) -> Bool {
  opaque

  @size == size and has_noted(@slots, book, size, book.size)
}

// The slots know of each phrase that ends before the word at `end`, and of each repeat.
spec fn has_noted(slots: [Slot], book: [WordId], size: Int, end: Int) -> Bool {
  (every last in size - 1..end { is_met(slots, hash_of(book, last, size)) })
    and every last in size - 1..end {
      every earlier in size - 1..last {
        hash = hash_of(book, last, size)
        hash_of(book, earlier, size) != hash or is_met_again(slots, hash)
      }
    }
}

spec fn Slot.is_noted_from(self, before: Slot, bits: u32) -> Bool {
  @once == before.once | bits
    and @again == if has_bits(before.once, bits) { before.again | bits } else { before.again }
}

proof fn more_bits(set: u32, more: u32, bits: u32) {
  claim has_bits(set | more, more)
  claim if has_bits(set, bits) { has_bits(set | more, bits) }
}

proof fn noting_keeps_all(before: [Slot], after: [Slot], book: [WordId], size: Int, last: Int) {
  require 0 < before.size <= u32.max_value(), has_noted(before, book, size, last)
  require after == before.with_item_at(
    scale(hash_of(book, last, size), u32(before.size)),
    slot_of(after, hash_of(book, last, size)),
  )
  require slot_of(after, hash_of(book, last, size))
    .is_noted_from(slot_of(before, hash_of(book, last, size)), bits_of(hash_of(book, last, size)))
  claim has_noted(after, book, size, last + 1)

  noted = hash_of(book, last, size)
  (slot, bits) = (slot_of(before, noted), bits_of(noted))
  prove every hash: u32 {
    (not is_met(before, hash) or is_met(after, hash))
      and (not is_met_again(before, hash) or is_met_again(after, hash))
  } by {
    more_bits(slot.once, bits, bits_of(hash))
    more_bits(slot.again, bits, bits_of(hash))
  }

  more_bits(slot.once, bits, bits)
  more_bits(slot.again, bits, bits)
}

proof fn hashes_alike(book: [WordId], book_word: Int, words: [WordId], word: Int, size: Int) {
  require streak(book, book_word + 1, words, word + 1) >= size
  claim hash_of(book, book_word, size) == hash_of(words, word, size)
  decreases size

  if size > 0 { hashes_alike(book, book_word - 1, words, word - 1, size - 1) }
}

// A count is never too low: it's 1 or more if the book has the phrase, and 2 if it has it twice.
pub proof fn Phrases.never_too_low(
  self,
  book: [WordId],
  size: Int,
  one: Int,
  other: Int,
  words: [WordId],
  word: Int,
) {
  require @are_of(book, size)
  require streak(book, one + 1, words, word + 1) >= size
  require streak(book, other + 1, words, word + 1) >= size
  claim @count(words, word) >= if one == other { 1 } else { 2 }

  hashes_alike(book, one, words, word, size)
  hashes_alike(book, other, words, word, size)
}
