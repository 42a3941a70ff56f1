import ./models

fn score_of(book: [WordId], heard: [WordId], positions: [(Size, Size)]) -> Int {
  models.alignment_of(book.size, heard.size, positions).score(book, heard)
}

test "a match earns 4, and a misheard word costs 2" {
  expect score_of([1, 2], [1, 2], [(0, 0), (1, 1)]) == 8
  expect score_of([1, 2], [1, 9], [(0, 0), (1, 1)]) == 2
}

test "a gap costs 5, wherever it is and however long" {
  expect score_of([1, 2], [2], [(1, 0)]) == -1
  expect score_of([1, 7, 7, 7, 2], [1, 2], [(0, 0), (4, 1)]) == 3
  expect score_of([1], [1, 8, 8, 8], [(0, 0)]) == -1
}

test "skipped and extra words at one place are two gaps" {
  expect score_of([1, 2], [3, 4], []) == -10
  expect score_of([], [], []) == 0
}
