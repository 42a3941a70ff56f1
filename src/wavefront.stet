// Fills a region of the scoring table on several threads, as a grid of tiles.
import parallel
import ./alignment { WordId }
import ./cell { Border }
import ./schedule { Place, Schedule }
import ./tile

// The heard words and the borders along a region's top, or the book words and those down its left.
pub data Side { words: [WordId], borders: [Border] } where words.size == borders.size

pub type TileSize = Size where it > 0

// The lines that cut a region into tiles in one direction, from its top or left edge to the other.
type Lines { spacing: TileSize, size: Size, borders: List<List<Border>> }

// The lines after the first are overwritten as their tiles finish.
fn Lines.new(spacing: TileSize, size: Size, take first: List<Border>) -> Lines {
  Lines { spacing, size, borders: List.filled(size.ceil_div(spacing) + 1, first) }
}

fn Lines.tile_count(self) -> Size { @borders.size - 1 }

// Returns the first row or column of the tiles that come after a line, and one past their last.
fn Lines.extent(self, line: Size) -> (Size, Size) {
  (line * @spacing, min((line + 1) * @spacing, @size))
}

// The edges of a region's tiles, which are all that's kept of it.
pub type Grid { across: Lines, down: Lines }

// A tile's top and left edges until it's filled, and then its bottom and right ones.
data Job { place: Place, horizontal: List<Border>, vertical: List<Border> }

type Agenda { grid: Grid, schedule: Schedule }

pub fn fill(
  top: Side,
  left: Side,
  tile_height: TileSize,
  tile_width: TileSize,
  threads: Int,
) -> Grid {
  require threads > 0

  done = parallel.work_through(
    Agenda.new(top, left, tile_height, tile_width),
    at_once: threads,
    next: (edit agenda) => agenda.start_next(),
    run: (take job) => job.run(top, left, tile_height, tile_width),
    finish: (edit agenda, take job) => agenda.finish(job),
  )

  done.into_grid()
}

// The same wavefront on just this thread, so that other threads can have regions of their own.
pub fn fill_alone(top: Side, left: Side, tile_height: TileSize, tile_width: TileSize) -> Grid {
  var agenda = Agenda.new(top, left, tile_height, tile_width)
  while agenda.start_next() is some(job) {
    agenda.finish(job.run(top, left, tile_height, tile_width))
  }

  agenda.into_grid()
}

fn Job.run(take self, top: Side, left: Side, tile_height: TileSize, tile_width: TileSize) -> Job {
  Job { place, horizontal, vertical } = take self
  var bottom = horizontal, right = vertical
  book = left.words[place.row * tile_height..][..right.size]
  heard = top.words[place.column * tile_width..][..bottom.size]
  tile.fill(book, heard, edit bottom, edit right)
  Job { place, horizontal: bottom, vertical: right }
}

fn Agenda.new(top: Side, left: Side, tile_height: TileSize, tile_width: TileSize) -> Agenda {
  across = Lines.new(tile_height, left.words.size, top.borders)
  down = Lines.new(tile_width, top.words.size, left.borders)
  schedule = Schedule.new(across.tile_count(), down.tile_count())
  Agenda { grid: Grid { across, down }, schedule }
}

fn Agenda.into_grid(take self) -> Grid {
  if not @schedule.is_complete() { panic("the wavefront stopped before its last tile") }
  take @grid
}

fn Agenda.start_next(edit self) -> Job? {
  place = try @schedule.start_next()
  (first_row, end_row) = @grid.across.extent(place.row)
  (first_column, end_column) = @grid.down.extent(place.column)
  Job {
    place,
    horizontal: @grid.across.borders[place.row][first_column..end_column],
    vertical: @grid.down.borders[place.column][first_row..end_row],
  }
}

fn Agenda.finish(edit self, job: Job) {
  (first_row, end_row) = @grid.across.extent(job.place.row)
  (first_column, end_column) = @grid.down.extent(job.place.column)
  @grid.across.borders[job.place.row + 1][first_column..end_column].copy_from(job.horizontal)
  @grid.down.borders[job.place.column + 1][first_row..end_row].copy_from(job.vertical)
  @schedule.finish(job.place)
}

// Returns the borders along the top of a row of tiles, all the way across the region.
fn Grid.above(self, tile_row: Size) -> [Border] { @across.borders[tile_row] }

// Returns the borders down the left of a column of tiles.
fn Grid.left_of(self, tile_column: Size) -> [Border] { @down.borders[tile_column] }

pub fn Grid.bottom(self) -> [Border] { @above(@across.tile_count()) }

// Returns the top and left of the tile that has the last of the region's first `rows` rows and
// `columns` columns, without the part of that tile which comes after them.
pub fn Grid.tile_up_to(self, top: Side, left: Side, rows: Size, columns: Size) -> (Side, Side) {
  require 0 < rows <= left.words.size, 0 < columns <= top.words.size

  (tile_row, tile_column) = ((rows - 1) / @across.spacing, (columns - 1) / @down.spacing)
  (row, column) = (tile_row * @across.spacing, tile_column * @down.spacing)
  (
    Side { words: top.words[column..columns], borders: @above(tile_row)[column..columns] },
    Side { words: left.words[row..rows], borders: @left_of(tile_column)[row..rows] },
  )
}
