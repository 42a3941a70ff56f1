import random

// Fills a tile both ways. Its words are drawn from `vocabulary`.
fn check_tile(height: Size, width: Size, vocabulary: [WordId], seed: u64) {
  var rng = random.new(seed)
  book = List.filled_by(height, _ => vocabulary[rng.below(vocabulary.size)])
  heard = List.filled_by(width, _ => vocabulary[rng.below(vocabulary.size)])
  var top = cell.outer_edge(width), left = cell.outer_edge(height)
  var plain_top = copy top, plain_left = copy left

  // The second pass starts from edges like those in the middle of a table.
  for _ in 0..2 {
    fill(book, heard, edit top, edit left)
    plain_fill(book, heard, edit plain_top, edit plain_left)
    expect top == plain_top and left == plain_left
    expect (top + left).all(border => -5 <= border.rise <= 9)
    expect (top + left).all(border => border.rise - 5 <= border.gap <= border.rise)
  }
}

test "vectors give the plain loop's edges, and stay in range" (height: u8, width: u8, seed: u64) {
  check_tile(height, width, [0, 1, 2, 256], seed)
}

test "sizes around a vector's" {
  check_tile(each(0, 1, 63, 64, 65, 129), each(0, 1, 63, 64, 65), [0, 1, 2], 1)
}

test "a tile that's taller than one strip" {
  check_tile(lanes * max_depth + 2 * lanes + 5, 70, [0, 1, 2], 2)
}

test "ids that differ in only one byte don't match" {
  check_tile(70, 70, [0, each(WordId(1), 1 << 8, 1 << 16, 1 << 24)], 3)
}

test "a large id on only one side doesn't match a small one" {
  (book, heard) = each((WordId(1 << 16), WordId(0)), (0, 1 << 16))
  var top = cell.outer_edge(1), left = cell.outer_edge(1)
  fill([book], [heard], edit top, edit left)
  expect top[0].rise == 3  // It's -2 for a misheard word, less the -5 of the corner to its left.
}
