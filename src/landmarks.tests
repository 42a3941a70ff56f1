import ./models { FewWords, ids }

test "landmarks are matches, and rise in both texts" (
  book_words: List<FewWords>,
  order: List<u8>,
  spacing: u8,
) {
  book = ids(book_words)
  heard = order.flat_map(start => copy book[min(Int(start % 32), book.size)..].first_items(9))
  found = find(book, heard, spacing % 8 + 1)
  expect found.all(pair => book[pair.book] == heard[pair.heard])
  for i in 1..found.size {
    expect found[i - 1].book < found[i].book and found[i - 1].heard < found[i].heard
  }
}

test "the narrator is found again after a skip, and a page that's out of place is ignored" {
  book = List.filled_by(2000, i => WordId(i))
  heard = book[..500] + book[1500..1560] + book[900..]
  found = find(book, heard, 32)
  expect found.size >= 45
  expect found.all(pair => pair.book - pair.heard == if pair.heard < 500 { 0 } else { 340 })
}

test "the longest rising chain is kept" {
  pairs = [5, 1, 9, 2, 2, 3, 0].list().map(book => Pair { book, heard: 0 })
  expect longest_rising(pairs).map(pair => pair.book) == [1, 2, 3]
}
