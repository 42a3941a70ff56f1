import ./models { FewWords, ids }

test "landmarks are in order in both texts, and end with a match" (
  book_words: List<FewWords>,
  order: List<u8>,
  share: u8,
) {
  book = ids(book_words)
  heard = order.flat_map(start => copy book[min(Int(start % 32), book.size)..].first_items(9))
  var previous = Pair { book: 0, heard: 0 }
  for run in find(book, heard, share % 64 + 1) {
    expect run.size > 0 and previous.book <= run.start.book and previous.heard <= run.start.heard
    previous = run.end()
    expect book[previous.book - 1] == heard[previous.heard - 1]
  }
}

fn shown(heard: [WordId]) -> List<(Size, Size, Size)> {
  find(counting(0, 2000), heard).map(run => (run.start.book, run.start.heard, run.size))
}

fn counting(first: Int, end: Int) -> List<WordId> {
  List.filled_by(end - first, i => WordId(first + i))
}

test "a run goes through a misheard word, and ends at a dropped one or a retake" {
  heard = counting(0, 10) + [9999] + counting(11, 30) + counting(31, 50) + counting(45, 70)
  expect shown(heard) == [(0, 0, 30), (31, 30, 19), (50, 54, 20)]
}

test "the narrator is found again after a skip, and a page that's out of place is ignored" {
  heard = counting(0, 500) + counting(1500, 1560) + counting(900, 1000) + counting(1100, 1200)
  expect shown(heard) == [(0, 0, 500), (900, 560, 100), (1100, 660, 100)]
}

test "the longest rising chain is kept" {
  runs = [5, 1, 9, 2, 2, 3, 0].list().map(book => Run { start: Pair { book, heard: 0 }, size: 1 })
  expect longest_rising(runs).map(run => run.start.book) == [1, 2, 3]
}

test "one long run counts for more than many short ones" {
  short = List.filled_by(20, k => counting(1500 + 8 * k, 1507 + 8 * k)).flatten()
  expect shown(short + counting(0, 1000)) == [(0, 140, 1000)]
}
