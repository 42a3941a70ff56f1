// Gives each of the book's distinct words an id.
import ./alignment { WordId }

pub const max_key_size = 16

// The bytes of a word's key, padded with zeros, which no word has.
pub data Key { low: u64, high: u64 }

pub fn Key.of(bytes: [u8]) -> Key {
  require bytes.size <= max_key_size
  claim every k in 0..max_key_size { result.byte(k) == (bytes.get(k) else 0) }
  claim if bytes.get(15) != 0xff { not result.is_too_long() }

  Key { low: bytes.load_le64_padded(), high: bytes[min(bytes.size, 8)..].load_le64_padded() }
}

pub spec fn Key.byte(self, k: Int) -> u8 {
  require 0 <= k < max_key_size

  if k < 8 { u8.wrap(@low >> (8 * k)) } else { u8.wrap(@high >> (8 * (k - 8))) }
}

// Stands for a key that doesn't fit. Its bytes can't be UTF-8.
pub inline fn Key.too_long() -> Key { Key { low: 0, high: u64.max_value() } }

pub inline fn Key.is_too_long(self) -> Bool { @high == u64.max_value() }

inline fn Key.hash(self) -> u64 {
  (@low ^ (@high *% 0xc2b2_ae3d_27d4_eb4f).rotate_left(32)) *% 0x9e37_79b9_7f4a_7c15
}

// Heard words that aren't in the book share this id, since they're only compared with the book's.
pub const not_in_book: WordId = 0

// What a word is compared by: its key, and the key's text if that's too long for one.
pub spec data Name { key: Key, long: List<u8> }

pub spec fn Key.name(self) -> Name { Name { key: self, long: [] } }

pub spec fn long_name(text: [u8]) -> Name { Name { key: Key.too_long(), long: text } }

// `keys` has each id's key. `slots` is a hash table of ids, which is at most half full. For claims,
// `names` has each id's name, and `places` has its slot.
pub type Vocabulary {
  keys: List<Key>,
  slots: List<WordId>,
  long: Map<Text, WordId>,
  pub readonly names: ProofOnly<List<Name>>,
  places: ProofOnly<List<Int>>,
}
  // No name has two ids.
  claim every id in 1..@names.size {
    every other in 1..id { @names[other] != @names[id] }
  }
  claim 0 < @keys.size == @names.size
    and @places.size == @keys.size
    and @keys[0].is_too_long()
    and every id, key in @keys {
      @names[id].key == key and (key.is_too_long() or @names[id].long == [])
    }
  claim is_table(@slots, @keys, @places, @keys.size)
  claim every text, id in @long { 0 < id < @names.size and @names[id] == long_name(text) }
  claim every id in 1..@names.size {
    if @names[id].key.is_too_long() {
      any _, found in @long { found == id }
    }
  }

// A name's id is `not_in_book` just if no id has that name.
pub spec fn is_id_of(names: [Name], id: Int, name: Name) -> Bool {
  if id == not_in_book {
    every other in 1..names.size { names[other] != name }
  } else {
    names.get(id) == name
  }
}

// A search from `home` goes past `slot` on its way to `place`.
spec fn is_passed(slot: Int, home: Int, place: Int) -> Bool {
  if home <= place { home <= slot < place } else { home <= slot or slot < place }
}

// The table has the ids before `count` whose keys fit, and a search for one meets no empty slot.
spec fn is_table(slots: [WordId], keys: [Key], places: [Int], count: Int) -> Bool {
  slots.size > 0
    and 0 <= count <= keys.size
    and count <= places.size
    and (every id in slots {
      id == not_in_book or (id < count and not keys[id].is_too_long())
    })
    and every id in 0..count {
      keys[id].is_too_long()
        or (slots.get(places[id]) == id and every slot, found in slots {
          found != not_in_book or not is_passed(slot, keys[id].home(slots.size), places[id])
        })
    }
}

pub fn Vocabulary.new() -> Vocabulary {
  Vocabulary {
    keys: [Key.too_long()],
    slots: List.filled(1024, not_in_book),
    long: Map(),
    names: proof_only([long_name([])]),
    places: proof_only([0]),
  }
}

pub inline fn Vocabulary.key(self, id: WordId) -> Key {
  claim id < @names.size and result == @names[id].key

  @keys[id]
}

pub inline fn Vocabulary.prefetch_key(self, id: WordId) { @keys.prefetch(id) }

// A rare word's slot and key are seldom in the cache. Calling this for each of a batch of words
// first lets those waits overlap.
pub inline fn Vocabulary.prefetch(self, key: Key) { @prefetch_key(@slots[key.home(@slots.size)]) }

pub const batch_size = 256

inline fn Key.home(self, slots: Size) -> Int {
  claim 0 <= result and (slots == 0 or result < slots)

  Int(@hash().mul_high(u64(slots)))
}

inline fn Key.equals(self, other: Key) -> Bool {
  claim result == (self == other)

  (@low ^ other.low) | (@high ^ other.high) == 0
}

// Returns the slot that has the key's id, or else the empty one where it would go.
inline fn slot_of(key: Key, slots: [WordId], keys: [Key]) -> Int {
  claim 0 <= result < slots.size
    and (slots[result] == not_in_book or keys.get(slots[result]) == key)
  claim every slot, id in slots {
    if is_passed(slot, key.home(slots.size), result) { id != not_in_book and keys.get(id) != key }
  }

  var slot = key.home(slots.size)
  loop {
    id = slots[slot]
    if keys[id].equals(key) or id == not_in_book { return slot }
    slot = if slot + 1 == slots.size { 0 } else { slot + 1 }
  }
}

pub inline fn Vocabulary.find(self, key: Key) -> WordId {
  proved require not key.is_too_long()
  claim is_id_of(@names, result, key.name())

  @slots[slot_of(key, @slots, @keys)]
}

// Returns the key's id if it's in the first slot that it could be in, and otherwise `not_in_book`.
// That takes no branch.
pub inline fn Vocabulary.find_quickly(self, key: Key) -> WordId {
  claim result == not_in_book or (@names.get(result) == key.name() and not key.is_too_long())

  id = @slots[key.home(@slots.size)]
  id * WordId(Int(@keys[id].equals(key)))
}

pub fn Vocabulary.find_long(self, key: Str) -> WordId {
  claim is_id_of(@names, result, long_name(key))

  @long.get(key) else not_in_book
}

// Returns the key's id, which is the next unused one if it's new.
pub inline fn Vocabulary.add(edit self, key: Key) -> WordId {
  proved require not key.is_too_long()
  claim result != not_in_book and @names.get(result) == key.name()
  claim (old @names).is_prefix_of(@names)

  id = @find(key)
  if id == not_in_book { @add_new(key) } else { id }
}

fn Vocabulary.add_new(edit self, key: Key) -> WordId {
  proved require not key.is_too_long() and is_id_of(@names, not_in_book, key.name())
  claim result == old @names.size and @names == old @names + [key.name()]

  if 2 * @keys.size > @slots.size { @grow() }
  id = WordId(@keys.size)
  @keys.push(key)
  @names = proof_only(@names + [key.name()])
  insert(id, edit @slots, @keys, edit @places)
  id
}

fn Vocabulary.grow(edit self) {
  claim @names == old @names

  var slots = List.filled(4 * @slots.size, not_in_book)
  var places: ProofOnly<List<Int>> = proof_only([])
  for id, known in @keys {
    if known.is_too_long() {
      places = proof_only(places + [0])
    } else {
      insert(WordId(id), edit slots, @keys, edit places)
    }
  }

  (@slots, @places) = (slots, places)
}

inline fn insert(id: WordId, edit slots: [WordId], keys: [Key], edit places: ProofOnly<List<Int>>) {
  proved require 0 < id < keys.size and places.size == id and is_table(slots, keys, places, id)
  proved require keys[0].is_too_long() and not keys[id].is_too_long()
  proved require every other in 0..id { keys[other] != keys[id] }
  claim places.size == id + 1 and is_table(slots, keys, places, id + 1)

  slot = slot_of(keys[id], slots, keys)
  slots[slot] = id
  places = proof_only(places + [slot])
}

pub fn Vocabulary.add_long(edit self, key: Str) -> WordId {
  claim result != not_in_book and @names.get(result) == long_name(key)
  claim (old @names).is_prefix_of(@names)

  unused = WordId(@keys.size)
  id = @long.get_or_insert(key, unused)
  if id == unused {
    @keys.push(Key.too_long())
    (@names, @places) = (proof_only(@names + [long_name(key)]), proof_only(@places + [0]))
  }

  id
}
