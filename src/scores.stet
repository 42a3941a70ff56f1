// The whole scoring table, for claims. Nothing here is built into the program.
import ./alignment { WordId }
import ./cell { Border }
import ./paths { Path, Texts }

// Some cells, and the borders along their top and down their left.
pub spec data Region {
  book: List<WordId>,
  heard: List<WordId>,
  top: List<Border>,
  left: List<Border>,
}

const no_border = Border { rise: 0, gap: 0 }

pub spec fn Region.is_match(self, row: Int, column: Int) -> Bool {
  @book.get(row) == @heard.get(column)
}

// A cell's top border. The row after the last has the region's bottom edge.
pub spec fn Region.above(self, row: Int, column: Int) -> Border {
  opaque

  decreases max(row, 0) + max(column, 0)

  if row <= 0 { return @top.get(column) else no_border }
  cell.cross(@is_match(row - 1, column), @above(row - 1, column), @beside(row - 1, column)).0
}

// A cell's left border. The column after the last has the region's right edge.
pub spec fn Region.beside(self, row: Int, column: Int) -> Border {
  opaque

  decreases max(row, 0) + max(column, 0)

  if column <= 0 { return @left.get(row) else no_border }
  cell.cross(@is_match(row, column - 1), @above(row, column - 1), @beside(row, column - 1)).1
}

pub proof fn Region.crosses(self, row: Int, column: Int) {
  claim if row >= 0 and column >= 0 {
    cell.cross(@is_match(row, column), @above(row, column), @beside(row, column))
      == (@above(row + 1, column), @beside(row, column + 1))
  }
}

pub proof fn Region.starts_at_edges(self) {
  claim every column, border in @top { @above(0, column) == border }
  claim every row, border in @left { @beside(row, 0) == border }
}

pub spec fn Region.ends_at(self, bottom: [Border], right: [Border]) -> Bool {
  bottom.size == @heard.size
    and right.size == @book.size
    and (every column, border in bottom { border == @above(@book.size, column) })
    and every row, border in right { border == @beside(row, @heard.size) }
}

// `tile` is the part of the region that starts at this row and column.
pub spec fn Region.has_tile(self, tile: Region, row: Int, column: Int) -> Bool {
  row >= 0
    and column >= 0
    and tile.top.size == tile.heard.size
    and tile.left.size == tile.book.size
    and (every i, word in tile.book { @book.get(row + i) == word })
    and (every j, word in tile.heard { @heard.get(column + j) == word })
    and (every i, border in tile.left { border == @beside(row + i, column) })
    and every j, border in tile.top { border == @above(row, column + j) }
}

// A cell has the same borders however its region is cut.
pub proof fn Region.tile_agrees(self, tile: Region, row: Int, column: Int, i: Int, j: Int) {
  require @has_tile(tile, row, column), 0 <= i <= tile.book.size, 0 <= j <= tile.heard.size
  claim if j < tile.heard.size { tile.above(i, j) == @above(row + i, column + j) }
  claim if i < tile.book.size { tile.beside(i, j) == @beside(row + i, column + j) }
  decreases i + j

  if i > 0 { @tile_agrees(tile, row, column, i - 1, j) }

  if j > 0 { @tile_agrees(tile, row, column, i, j - 1) }
}

// The region is a whole table.
pub spec fn Region.is_whole(self) -> Bool {
  @top.size == @heard.size
    and @left.size == @book.size
    and cell.is_outer_edge(@top)
    and cell.is_outer_edge(@left)
}

// Gotoh's recurrence, on whole scores: the best score of so many book words and heard words.
pub spec fn best(texts: Texts, rows: Int, columns: Int) -> Int {
  decreases (max(rows, 0) + max(columns, 0), 1)

  if rows <= 0 or columns <= 0 {
    return if rows <= 0 and columns <= 0 { 0 } else { -5 }
  }

  pair = best(texts, rows - 1, columns - 1) + pair_score(texts, rows - 1, columns - 1)
  max(pair, max(best_skipping(texts, rows, columns), best_with_extra(texts, rows, columns)))
}

spec fn pair_score(texts: Texts, row: Int, column: Int) -> Int {
  if texts.book.get(row) == texts.heard.get(column) { 4 } else { -2 }
}

// The same, if the last book word is skipped.
pub spec fn best_skipping(texts: Texts, rows: Int, columns: Int) -> Int {
  require rows > 0
  decreases (rows + max(columns, 0), 0)

  opened = best(texts, rows - 1, columns) - 5
  if rows == 1 { opened } else { max(opened, best_skipping(texts, rows - 1, columns)) }
}

// The same, if the last heard word is extra.
spec fn best_with_extra(texts: Texts, rows: Int, columns: Int) -> Int {
  require columns > 0
  decreases (max(rows, 0) + columns, 0)

  opened = best(texts, rows, columns - 1) - 5
  if columns == 1 { opened } else { max(opened, best_with_extra(texts, rows, columns - 1)) }
}

// The best score of the whole texts, if the last heard word is paired with this book word.
pub spec fn best_ending_at(texts: Texts, row: Int) -> Int {
  column = texts.heard.size - 1
  best(texts, row, column) + pair_score(texts, row, column) - 5 * Int(row + 1 < texts.book.size)
}

// One more word can only lose a gap's cost, or gain that and a match.
proof fn rises_are_small(texts: Texts, rows: Int, columns: Int) {
  require rows >= 0, columns >= 0
  claim -5 <= best(texts, rows, columns + 1) - best(texts, rows, columns) <= 9
  claim -5 <= best(texts, rows + 1, columns) - best(texts, rows, columns) <= 9
  claim if rows > 0 {
    best_skipping(texts, rows, columns + 1) <= best_skipping(texts, rows, columns) + 9
  }

  claim if columns > 0 {
    best_with_extra(texts, rows + 1, columns) <= best_with_extra(texts, rows, columns) + 9
  }

  decreases rows + columns

  if rows > 0 { rises_are_small(texts, rows - 1, columns) }
  if columns > 0 { rises_are_small(texts, rows, columns - 1) }
}

spec fn is_in_range(border: Border) -> Bool {
  -5 <= border.rise <= 9 and Int(border.rise) - 5 <= border.gap <= border.rise
}

// In a table of any size, each border holds the exact differences between whole scores. So no
// byte ever wraps.
pub proof fn Region.never_wraps(self, row: Int, column: Int) {
  require @is_whole(), 0 <= row <= @book.size, 0 <= column <= @heard.size

  texts = Texts { book: @book, heard: @heard }
  (corner, top, left) = (best(texts, row, column), @above(row, column), @beside(row, column))
  claim if column < @heard.size {
    corner + top.rise == best(texts, row, column + 1)
      and corner + top.gap == best_skipping(texts, row + 1, column + 1)
      and is_in_range(top)
  }

  claim if row < @book.size {
    corner + left.rise == best(texts, row + 1, column)
      and corner + left.gap == best_with_extra(texts, row + 1, column + 1)
      and is_in_range(left)
  }

  decreases row + column

  rises_are_small(texts, row, column)
  if row > 0 { @never_wraps(row - 1, column) }

  if column > 0 { @never_wraps(row, column - 1) }
}

// The rises along two sides of a whole table add up to its best score, either way around.
pub proof fn Region.rises_add_up(self, bottom: [Border], right: [Border]) {
  require @is_whole()

  texts = Texts { book: @book, heard: @heard }
  claim if bottom.size <= @heard.size
      and every column, border in bottom { border == @above(@book.size, column) } {
    cell.rise_of(@left) + cell.rise_of(bottom) == best(texts, @book.size, bottom.size)
  }

  claim if right.size <= @book.size
      and every row, border in right { border == @beside(row, @heard.size) } {
    cell.rise_of(@top) + cell.rise_of(right) == best(texts, right.size, @heard.size)
  }

  decreases bottom.size + right.size

  if 0 < bottom.size <= @heard.size {
    @rises_add_up(bottom[..bottom.size - 1], right)
    @never_wraps(@book.size, bottom.size - 1)
  }

  if 0 < right.size <= @book.size {
    @rises_add_up(bottom, right[..right.size - 1])
    @never_wraps(right.size - 1, @heard.size)
  }
}

// These are the borders down the left of the table's last column.
pub spec fn is_before_last(texts: Texts, borders: [Border]) -> Bool {
  every row, border in borders {
    corner = best(texts, row, texts.heard.size - 1)
    corner + border.rise == best(texts, row + 1, texts.heard.size - 1)
      and corner + border.gap == best_with_extra(texts, row + 1, texts.heard.size)
  }
}

// A table that leaves out the last heard word has them as its right edge.
pub proof fn Region.ends_before_last(self, texts: Texts, bottom: [Border], right: [Border]) {
  require @is_whole(), @ends_at(bottom, right), texts.heard.size > 0
  require @book == texts.book, @heard == texts.heard[..texts.heard.size - 1]
  claim is_before_last(texts, right)

  last = if @top.size == 0 { Border { rise: -5, gap: -10 } } else { Border { rise: 0, gap: -5 } }
  whole = Region { ..self, heard: texts.heard, top: @top + [last] }
  prove every row, border in right { border == whole.beside(row, @heard.size) } by {
    whole.tile_agrees(self, 0, 0, row, @heard.size)
  }

  prove every row, border in right {
    corner = best(texts, row, texts.heard.size - 1)
    corner + border.rise == best(texts, row + 1, texts.heard.size - 1)
      and corner + border.gap == best_with_extra(texts, row + 1, texts.heard.size)
  } by {
    whole.never_wraps(row, @heard.size)
  }
}

// `piece` is the words of both texts from this row and column on, and the path has a pair just
// before it.
pub spec fn enters(path: Path, texts: Texts, piece: Texts, row: Int, column: Int) -> Bool {
  texts.allow(path)
    and texts.has_piece(piece, row, column)
    and path.is_paired(column - 1)
    and path.at(column) == row
}

// A path that has pairs at both corners of a piece scores no more there than the piece's table
// says.
pub proof fn nothing_beats_best(path: Path, texts: Texts, piece: Texts, row: Int, column: Int) {
  (end_row, end) = (row + piece.book.size, column + piece.heard.size)

  require enters(path, texts, piece, row, column), path.has(end_row, end)

  claim texts.score_before(path, end) - path.skip_cost(end) - texts.score_before(path, column)
    <= best(piece, piece.book.size, piece.heard.size)

  stays_below(path, texts, piece, row, column, piece.heard.size)
  one_gap_skips_all(piece, path.at(end) - row, piece.book.size, piece.heard.size)
}

// The same for the last piece, and a path that pairs the last heard word with the piece's `word`.
pub proof fn nothing_beats_ending(path: Path, texts: Texts, piece: Texts, word: Int) {
  (row, column) = (texts.book.size - piece.book.size, texts.heard.size - piece.heard.size)

  require enters(path, texts, piece, row, column), piece.heard.size > 0
  require path.has(row + word, texts.heard.size - 1)

  claim 0 <= word < piece.book.size
  claim texts.score(path) - texts.score_before(path, column) <= best_ending_at(piece, word)

  stays_below(path, texts, piece, row, column, piece.heard.size - 1)
  one_gap_skips_all(piece, path.at(texts.heard.size - 1) - row, word, piece.heard.size - 1)
}

proof fn stays_below(path: Path, texts: Texts, piece: Texts, row: Int, column: Int, columns: Int) {
  (word, rows) = (column + columns, path.at(column + columns) - row)

  require enters(path, texts, piece, row, column)
  require 0 <= columns <= piece.heard.size, rows <= piece.book.size

  score = texts.score_before(path, word) - texts.score_before(path, column)
  claim rows >= 0 and score <= best(piece, rows, columns)
  claim path.is_paired(word - 1) or (columns > 0 and score <= best_with_extra(piece, rows, columns))

  decreases columns

  if columns > 0 {
    stays_below(path, texts, piece, row, column, columns - 1)
    if path.is_paired(word - 1) {
      one_gap_skips_all(piece, path.at(word - 1) - row, rows - 1, columns - 1)
    }
  }
}

proof fn one_gap_skips_all(texts: Texts, from: Int, rows: Int, columns: Int) {
  require 0 <= from <= rows, columns >= 0
  claim if from < rows {
    best(texts, from, columns) - 5
      <= best_skipping(texts, rows, columns)
      <= best(texts, rows, columns)
  }

  decreases rows

  if from < rows { one_gap_skips_all(texts, from, rows - 1, columns) }
}
