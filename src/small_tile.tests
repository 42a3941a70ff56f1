import random

type Side = Size where it <= max_size

test "it keeps the borders that a plain loop meets" (height: Side, width: Side, seed: u64) {
  var rng = random.new(seed)
  vocabulary: [WordId; 5] = [0, 1, 1 << 8, 1 << 16, 1 << 24]
  book = List.filled_by(height, _ => vocabulary[rng.below(5)])
  heard = List.filled_by(width, _ => vocabulary[rng.below(5)])
  var top = cell.outer_edge(width), left = cell.outer_edge(height)

  // The second pass starts from edges like those in the middle of a table.
  for _ in 0..2 {
    kept = cells(book, heard, top, left)
    for row, word in book {
      for column, other in heard {
        expect kept.gaps_at(row, column) == (top[column].gap, left[row].gap)
        (top[column], left[row]) = cell.cross(word == other, top[column], left[row])
      }
    }

    expect kept.bottom_rise == cell.total_rise(top)
  }
}
