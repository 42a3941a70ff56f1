import random
import ./plain_input
import ./samples

test "a word knows its byte offset and its line" {
  book = samples.book_of("é b\r\n\n c")
  expect book.offsets.unpack(0, 3) == [0, 3, 8]
  expect List.filled_by(3, word => book.line_of(word)) == [1, 1, 3]
}

test "it has the words that the plain version finds, however it's cut" (seed: u64, chunk_size: u8) {
  var rng = random.new(seed)
  text = samples.book(rng.below(80), edit rng)
  book = samples.book_of(text, chunk_size)
  plain = plain_input.split(text)
  expect book.ids == plain_input.number(plain.map(word => word.text), []).0
  for i, word in plain {
    expect book.offsets.at(i) == word.offset and book.line_of(i) == word.line
    few = plain[i..].first_items(4).map(each => each.text)
    expect book.speller(i).join(few.size) == few.join(" ")
  }
}
