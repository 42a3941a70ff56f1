// Finds the best alignment of one piece of the table, by filling it and walking back through it.
//
// Filling a piece leaves only the edges of its tiles. So each tile that the walk enters is filled
// again, as a grid of smaller tiles, and so on until one is small enough to keep every cell. The
// walk meets few of the tiles, so that adds little time, and memory grows only with the number of
// words.
//
// A cell has the same borders however the piece is cut, so tiles and threads can't change a tie.
import ./alignment { Alignment, Pair, Run, WordId }
import ./cell { Move }
import ./ending
import ./paths { Texts, end_of, last_partner, origin }
import ./scores
import ./small_tile
import ./wavefront { Grid, Side, TileSize, region_of }

type SmallSize = TileSize where it <= small_tile.max_size

// These choose the speed and the memory, and never the answer.
pub data Tiling {
  threads: Int where it > 0,
  tiles_per_side: Int where it >= 2 = 32,
  smallest_tile: SmallSize = small_tile.max_size,  // Tile sizes are multiples of this.
}

// A region with fewer cells is done before other threads could help.
pub const min_threaded_cells = 1 << 22

fn Tiling.tile_size(self, side: Side) -> TileSize {
  // However long the book is, a grid has only so many lines, and that's what keeps memory small.
  claim result * @tiles_per_side >= side.words.size

  max(side.words.size.ceil_div(@tiles_per_side), 1).round_up(@smallest_tile)
}

fn Tiling.fill_alone(self, top: Side, left: Side) -> Grid {
  claim result.is_of(region_of(top, left))

  wavefront.fill_alone(top, left, @tile_size(left), @tile_size(top))
}

fn Tiling.fill(self, top: Side, left: Side) -> Grid {
  claim result.is_of(region_of(top, left))

  if top.words.size * left.words.size < min_threaded_cells { return @fill_alone(top, left) }
  wavefront.fill(top, left, @tile_size(left), @tile_size(top), @threads)
}

// The alignment has the score that the whole table ends with.
pub spec fn has_top_score(aligned: Alignment, texts: Texts) -> Bool {
  texts.fit(aligned)
    and texts.score_of(aligned) == scores.best(texts, texts.book.size, texts.heard.size)
}

// It pairs the last heard word no later than any book word with which the table has that score.
pub spec fn has_earliest_end(aligned: Alignment, texts: Texts) -> Bool {
  every row in 0..texts.book.size {
    if texts.heard.size > 0
        and scores.best_ending_at(texts, row)
          >= scores.best(texts, texts.book.size, texts.heard.size) {
      last_partner(aligned) is some(own) and own <= row
    }
  }
}

pub fn align(book: [WordId], heard: [WordId], tiling: Tiling) -> Alignment {
  claim has_top_score(result, Texts { book, heard })

  align_by(book, heard, tiling, (top, left) => tiling.fill(top, left))
}

// The same on just this thread, for when the others have pieces of their own.
pub fn align_alone(book: [WordId], heard: [WordId], tiling: Tiling) -> Alignment {
  claim has_top_score(result, Texts { book, heard })

  align_by(book, heard, tiling, (top, left) => tiling.fill_alone(top, left))
}

// The same for the piece that ends with the transcript's last word, which has its own rule for
// ties. The grid stops short of that word, so its right edge shows the score of every place for it.
pub fn align_last(book: [WordId], heard: [WordId], tiling: Tiling) -> Alignment {
  claim has_top_score(result, Texts { book, heard })
  claim has_earliest_end(result, Texts { book, heard })

  if heard.is_empty() {
    return Alignment { book_size: book.size, heard_size: 0, runs: [] }
  }

  column = heard.size - 1
  (top_borders, left_borders) = (cell.outer_edge(column), cell.outer_edge(book.size))
  top = Side { words: heard[..column], borders: top_borders }
  grid = tiling.fill(top, Side { words: book, borders: left_borders })
  spec region = region_of(top, Side { words: book, borders: left_borders })
  proof region.ends_before_last(Texts { book, heard }, grid.bottom(), grid.right())
  end = ending.choose(book, heard, grid.right())

  var walk = Walk { row: end.row, column, smallest_tile: tiling.smallest_tile, last_move: end.move }
  left = Side { words: book[..end.row], borders: left_borders[..end.row] }
  if end.move == :pair { walk.add_pairs(Pair { book: end.row, heard: column }, 1) }
  walk.cross_grid(grid, top, left, (tile_top, tile_left) => tiling.fill(tile_top, tile_left))
  walk.into_alignment(book, heard, end.score)
}

inline fn align_by(
  book: [WordId],
  heard: [WordId],
  tiling: Tiling,
  fill: fn(Side, Side) -> Grid,
) -> Alignment {
  (top_borders, left_borders) = (cell.outer_edge(heard.size), cell.outer_edge(book.size))
  top = Side { words: heard, borders: top_borders }
  left = Side { words: book, borders: left_borders }
  var walk = Walk { row: book.size, column: heard.size, smallest_tile: tiling.smallest_tile }
  best_score = cell.total_rise(left_borders)
    + if walk.is_small(top, left) {
      walk.cross_cells(top, left)
    } else {
      grid = fill(top, left)
      walk.cross_grid(grid, top, left, fill)
      proof region_of(top, left).rises_add_up(grid.bottom(), [])
      cell.total_rise(grid.bottom())
    }

  walk.into_alignment(book, heard, best_score)
}

// A walk back from the piece's end. It has yet to cross `row` rows and `column` columns.
type Walk {
  row: Size,
  column: Size,
  smallest_tile: SmallSize,
  last_move: Move = :pair,
  runs: List<Run> = [],
}

// The walk has reached the top or the left edge, so the rest is one gap.
fn Walk.into_alignment(take self, book: [WordId], heard: [WordId], best_score: Int) -> Alignment {
  @runs.reverse()

  // allow(slow-guard): this checks that the pairs are in order, once for each piece.
  found = Alignment { book_size: book.size, heard_size: heard.size, runs: take @runs }
  if found.score(book, heard) != best_score { panic("the alignment misses the table's best score") }
  found
}

// The pair that the walk found first, if any, is still the last of the alignment.
spec fn Walk.keeps_end(self, earlier: Walk) -> Bool {
  if earlier.runs.size > 0 {
    @runs.size > 0 and end_of(@runs[..1], origin()) == end_of(earlier.runs[..1], origin())
  }
}

fn Walk.is_small(self, top: Side, left: Side) -> Bool {
  max(top.words.size, left.words.size) <= @smallest_tile
}

// Walks to the top or left edge of a region that ends where the walk stands.
fn Walk.cross_grid(edit self, grid: Grid, top: Side, left: Side, fill: fn(Side, Side) -> Grid) {
  claim @keeps_end(old self)

  (first_row, first_column) = (@row - left.words.size, @column - top.words.size)
  while @row > first_row and @column > first_column {
    (tile_top, tile_left) = grid.tile_up_to(top, left, @row - first_row, @column - first_column)
    if @is_small(tile_top, tile_left) {
      _ = @cross_cells(tile_top, tile_left)
    } else {
      @cross_grid(fill(tile_top, tile_left), tile_top, tile_left, fill)
    }
  }
}

// The same for a small one. Returns the rise along its bottom.
fn Walk.cross_cells(edit self, top: Side, left: Side) -> Int {
  spec texts = Texts { book: left.words, heard: top.words }
  claim if region_of(top, left).is_whole() {
    cell.rise_of(left.borders) + result == scores.best(texts, left.words.size, top.words.size)
  }

  claim @keeps_end(old self)

  (book, heard) = (left.words, top.words)
  cells = small_tile.cells(book, heard, top.borders, left.borders)
  var rows = book.size, columns = heard.size, move = @last_move, pairs: Size = 0
  corner = Pair { book: @row - rows, heard: @column - columns }
  while rows > 0 and columns > 0 {
    (top_gap, left_gap) = cells.gaps_at(rows - 1, columns - 1)
    move = cell.best_move(book[rows - 1] == heard[columns - 1], top_gap, left_gap, move)
    if move == :pair {
      (rows, columns, pairs) = (rows - 1, columns - 1, pairs + 1)
      continue
    }

    @add_pairs(Pair { book: corner.book + rows, heard: corner.heard + columns }, pairs)
    pairs = 0
    if move == :skip { rows -= 1 } else { columns -= 1 }
  }

  (@row, @column, @last_move) = (corner.book + rows, corner.heard + columns, move)
  @add_pairs(Pair { book: @row, heard: @column }, pairs)
  cells.bottom_rise
}

inline fn Walk.add_pairs(edit self, start: Pair, count: Size) {
  if count == 0 { return }
  if edit @runs.last() is some(later) and later.start == start.plus(count) {
    later = Run { start, size: count + later.size }
  } else {
    @runs.push(Run { start, size: count })
  }
}
