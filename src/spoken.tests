import random
import ./plain_input
import ./plain_spoken
import ./samples

const list = "Mr = mister\nOK = o k"

test "an edge inside a word's form moves outward" {
  all = forms.parse(list, with_numbers: true)
  book = samples.book_of("Mr 105 OK", known: all.vocabulary)
  said = Spoken.new(book.ids, book.spellings, book.vocabulary, all)
  expect List.filled_by(4, word => said.first(word)) == [0, 1, 4, 6]
  expect said.written_around(1, 4) == (1, 2)
  expect said.written_around(3, 3) == (1, 2)
  expect said.written_around(3, 5) == (1, 3)
  expect said.written_around(4, 4) == (2, 2)
  expect said.written_around(6, 6) == (3, 3)
}

test "a heard word's time is shared, even if the book doesn't have that word" {
  all = forms.parse(list, with_numbers: true)
  heard = samples.transcript_of("0 0.501 ok\n1 2 cat 1,905", all.vocabulary)
  said = Spoken.new(heard.ids, heard.spellings, all.vocabulary, all)
  expect said.share(heard.spans).unpack(0, 6).map(span => (span.start, span.end))
    == [(0, 250), (250, 501), (1000, 1500), (1500, 1666), (1666, 1833), (1833, 2000)]
}

test "spoken words match just where the plain version's do" (seed: u64, with_numbers: Bool) {
  var rng = random.new(seed)
  good_list = samples.good_spoken_list(with_numbers, edit rng)
  (book_text, heard_text) = (samples.book(20, edit rng), samples.book(20, edit rng))
  all = forms.parse(good_list, with_numbers)
  book = samples.book_of(book_text, known: all.vocabulary)
  heard = samples.transcript_of(
    "0 1 a {heard_text.replace("\n", " ").replace("\r", " ")}",
    book.vocabulary,
  )
  spoken_book = Spoken.new(book.ids, book.spellings, book.vocabulary, all)
  spoken_heard = Spoken.new(heard.ids, heard.spellings, book.vocabulary, all)
  (book_ids, heard_ids) = (spoken_book.ids, spoken_heard.ids)

  book_keys = spoken_keys(book_text, good_list, with_numbers)
  heard_keys = spoken_keys("a {heard_text}", good_list, with_numbers)
  expect book_ids.map(id => book_ids.find(id)) == book_keys.map(key => book_keys.find(key))
  expect heard_ids.map(id => book_ids.find(id)) == heard_keys.map(key => book_keys.find(key))
}

fn spoken_keys(text: Str, good_list: Str, with_numbers: Bool) -> List<Text> {
  plain_input.split(text).flat_map(word => plain_spoken.say(word.text, good_list, with_numbers))
}
