// Says what the vectors in tile.stet hold, in the terms of scores.stet.
part of tile

// A lane has this word, or the columns do at this position.
spec fn Vectors.has_word<n>(self, lane: Int, word: WordId) -> Bool {
  0 <= lane < lanes and every byte in 0..n { @ids[byte][lane] == id_byte(word, byte) }
}

spec fn Columns.has_word<n>(self, at: Int, word: WordId) -> Bool {
  every byte in 0..n { @ids[byte].get(at) == id_byte(word, byte) }
}

spec fn Vectors.has_border<n>(self, lane: Int, border: Border) -> Bool {
  0 <= lane < lanes and @rises[lane] == border.rise and @gaps[lane] == border.gap
}

spec fn Columns.has_border<n>(self, at: Int, border: Border) -> Bool {
  @rises.get(at) == border.rise and @gaps.get(at) == border.gap
}

// The columns have the tile's heard words, and n bytes are enough to tell its words apart.
spec fn Columns.are_of<n>(self, tile: Region) -> Bool {
  @width == tile.heard.size
    and (n == 4 or (n == 2 and fit_in_two(tile.book) and fit_in_two(tile.heard)))
    and every column, word in tile.heard { @has_word(@width + lanes - 1 - column, word) }
}

spec fn fit_in_two(words: [WordId]) -> Bool {
  every word in words { word < 1 << 16 }
}

// The columns have the borders above this row.
spec fn Columns.are_above<n>(self, tile: Region, row: Int) -> Bool {
  every column in 0..@width {
    @has_border(@width + lanes - 1 - column, tile.above(row, column))
  }
}

// The rows of a tile from `start` on, dealt out `depth` to a lane.
spec data Strip { tile: Region, start: Int, depth: Int, lanes_used: Int }

spec fn Strip.row(self, lane: Int) -> Int { @start + lane * @depth }

// The lane is inside the tile when lane 0 is at the column `lead`.
spec fn Strip.is_busy(self, lane: Int, lead: Int) -> Bool {
  lane < @lanes_used and 0 <= lead - lane < @tile.heard.size
}

spec fn Vectors.border<n>(self, lane: Int) -> Border {
  require 0 <= lane < lanes

  Border { rise: @rises[lane], gap: @gaps[lane] }
}

// What a lane makes of its heard word and top border, and a row's word and left border.
spec fn Vectors.crossed<n>(self, row: Vectors<n>, lane: Int) -> (Border, Border) {
  require 0 <= lane < lanes

  is_match = every byte in 0..n { @ids[byte][lane] == row.ids[byte][lane] }
  cell.cross(is_match, @border(lane), row.border(lane))
}

proof fn crosses_cell<n>(
  tile: Region,
  row: Int,
  column: Int,
  heard: Vectors<n>,
  book: Vectors<n>,
  lane: Int,
) {
  require n == 4 or (n == 2 and fit_in_two(tile.book) and fit_in_two(tile.heard))
  require 0 <= row < tile.book.size, 0 <= column < tile.heard.size
  require book.has_word(lane, tile.book[row]), book.has_border(lane, tile.beside(row, column))
  require heard.has_word(lane, tile.heard[column]), heard.has_border(lane, tile.above(row, column))
  claim heard.crossed(book, lane) == (tile.above(row + 1, column), tile.beside(row, column + 1))

  small_tile.bytes_decide(tile.book[row], tile.heard[column])
}

// One level of the lanes' rows, when lane 0 has got to the column `lead`.
spec fn Strip.has_level<n>(self, vectors: Vectors<n>, level: Int, lead: Int) -> Bool {
  every lane in 0..@lanes_used {
    row = @row(lane) + level
    @tile.book.get(row) is some(word)
      and vectors.has_word(lane, word)
      and vectors.has_border(lane, @tile.beside(row, min(max(lead - lane, 0), @tile.heard.size)))
  }
}

spec fn Strip.is_at<n>(self, rows: [Vectors<n>], columns: Columns<n>, lead: Int) -> Bool {
  0 < @depth == rows.size
    and 0 < @lanes_used <= lanes
    and @start >= 0
    and columns.are_of(@tile)
    and (every level, vectors in rows { @has_level(vectors, level, lead) })
    and every column in 0..columns.width {
      row = @row(min(max(lead - column, 0), @lanes_used))
      columns.has_border(columns.width + lanes - 1 - column, @tile.above(row, column))
    }
}
