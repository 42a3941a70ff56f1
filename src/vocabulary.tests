test "it gives the ids that a map does, as it grows" (repeats: List<u16>) {
  var known = Vocabulary.new(), plain = Map<Text, WordId>()
  for number in List.filled_by(600, i => i) + repeats.map(n => Int(n % 700)) {
    // These are from 0 to 21 bytes long, and some differ only at their ends.
    text = if number == 0 { "" } else { "x".repeat(number % 19) + "{number / 19}" }
    is_long = text.size > max_key_size
    found = if is_long { known.find_long(text) } else { known.find(Key.of(text)) }
    expect found == (plain.get(text) else not_in_book)

    if not is_long {
      expect [found, not_in_book].has(known.find_quickly(Key.of(text)))
    }

    unused = WordId(plain.size + 1)
    id = if is_long { known.add_long(text) } else { known.add(Key.of(text)) }
    expect id == plain.get_or_insert(text, unused)
    expect known.key(id) == if is_long { Key.too_long() } else { Key.of(text) }
  }
}
