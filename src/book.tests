import random
import ./plain_input
import ./samples

test "a word knows its byte offset and its line" {
  book = samples.book_of("é b\r\n\n c")
  expect book.offsets.unpack(0, 3) == [0, 3, 8]
  expect List.filled_by(3, word => book.line_of(word)) == [1, 1, 3]
}

test "it has the words that the plain version finds, however it's cut" (seed: u64, chunk_size: u8) {
  var rng = random.new(seed)
  text = samples.book(rng.below(80), edit rng)
  book = samples.book_of(text, chunk_size)
  plain = plain_input.split(text)
  expect book.ids == plain_input.number(plain.map(word => word.text), []).0
  for i, word in plain {
    expect book.offsets.at(i) == word.offset and book.line_of(i) == word.line
    few = plain[i..].first_items(4).map(each => each.text)
    expect book.speller(i).join(few.size) == few.join(" ")
  }
}

test "whatever the sample, words have the same id just if they match" (seed: u64) {
  var rng = random.new(seed)
  text = samples.book(40, edit rng)
  book = samples.book_of(text, 50, sample: samples.book(20, edit rng))
  plain = plain_input.split(text).map(word => word.text)
  (plain_ids, _) = plain_input.number(plain, [])
  expect not book.ids.has(not_in_book)
  expect book.ids.map(id => book.ids.find(id)) == plain_ids.map(id => plain_ids.find(id))
  expect book.speller(0).join(plain.size) == plain.join(" ")
}
