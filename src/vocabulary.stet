// Gives each of the book's distinct words an id.
import ./alignment { WordId }

pub const max_key_size = 16

// The bytes of a word's key, padded with zeros, which no word has.
pub data Key { low: u64, high: u64 }

pub fn Key.of(bytes: [u8]) -> Key {
  require bytes.size <= max_key_size

  Key { low: bytes.load_le64_padded(), high: bytes[min(bytes.size, 8)..].load_le64_padded() }
}

// Stands for a key that doesn't fit. Its bytes can't be UTF-8.
pub inline fn Key.too_long() -> Key { Key { low: 0, high: u64.max_value() } }

pub inline fn Key.is_too_long(self) -> Bool { @high == u64.max_value() }

inline fn Key.hash(self) -> u64 {
  (@low ^ (@high *% 0xc2b2_ae3d_27d4_eb4f).rotate_left(32)) *% 0x9e37_79b9_7f4a_7c15
}

// Heard words that aren't in the book share this id, since they're only compared with the book's.
pub const not_in_book: WordId = 0

// `keys` has each id's key. `slots` is a hash table of ids, which is at most half full.
pub type Vocabulary { keys: List<Key>, slots: List<WordId>, long: Map<Text, WordId> }

pub fn Vocabulary.new() -> Vocabulary {
  Vocabulary { keys: [Key.too_long()], slots: List.filled(1024, not_in_book), long: Map() }
}

pub inline fn Vocabulary.key(self, id: WordId) -> Key { @keys[id] }

pub inline fn Vocabulary.prefetch_key(self, id: WordId) { @keys.prefetch(id) }

// A rare word's slot and key are seldom in the cache. Calling this for each of a batch of words
// first lets those waits overlap.
pub inline fn Vocabulary.prefetch(self, key: Key) { @prefetch_key(@slots[@home_of(key)]) }

pub const batch_size = 256

inline fn Vocabulary.home_of(self, key: Key) -> Int { Int(key.hash().mul_high(u64(@slots.size))) }

// Returns the slot that has the key's id, or else the empty one where it would go.
inline fn Vocabulary.slot_of(self, key: Key) -> Int {
  var slot = @home_of(key)
  loop {
    id = @slots[slot]
    known = @keys[id]
    if (known.low ^ key.low) | (known.high ^ key.high) == 0 or id == not_in_book { return slot }
    slot = if slot + 1 == @slots.size { 0 } else { slot + 1 }
  }
}

pub inline fn Vocabulary.find(self, key: Key) -> WordId { @slots[@slot_of(key)] }

// Returns the key's id if it's in the first slot that it could be in, and otherwise `not_in_book`.
// That takes no branch.
pub inline fn Vocabulary.find_quickly(self, key: Key) -> WordId {
  id = @slots[@home_of(key)]
  known = @keys[id]
  id * WordId(Int((known.low ^ key.low) | (known.high ^ key.high) == 0))
}

pub fn Vocabulary.find_long(self, key: Str) -> WordId { @long.get(key) else not_in_book }

// Returns the key's id, which is the next unused one if it's new.
pub inline fn Vocabulary.add(edit self, key: Key) -> WordId {
  id = @find(key)
  if id == not_in_book { @add_new(key) } else { id }
}

fn Vocabulary.add_new(edit self, key: Key) -> WordId {
  if 2 * @keys.size > @slots.size {
    @slots = List.filled(4 * @slots.size, not_in_book)
    for id, known in @keys {
      if not known.is_too_long() { @slots[@slot_of(known)] = WordId(id) }
    }
  }

  id = WordId(@keys.size)
  @slots[@slot_of(key)] = id
  @keys.push(key)
  id
}

pub fn Vocabulary.add_long(edit self, key: Str) -> WordId {
  unused = WordId(@keys.size)
  id = @long.get_or_insert(key, unused)
  if id == unused { @keys.push(Key.too_long()) }
  id
}
