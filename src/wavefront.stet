// Fills a region of the scoring table on several threads, as a grid of tiles.
import parallel
import ./alignment { WordId }
import ./cell { Border }
import ./scores { Region }
import ./schedule { Place, Schedule }
import ./tile

// The heard words and the borders along a region's top, or the book words and those down its left.
pub data Side { words: [WordId], borders: [Border] } where words.size == borders.size

pub type TileSize = Size where it > 0

pub spec fn region_of(top: Side, left: Side) -> Region {
  Region { book: left.words, heard: top.words, top: top.borders, left: left.borders }
}

// The lines that cut a region into tiles in one direction, from its top or left edge to the other.
// They run between `words`.
type Lines { spacing: TileSize, words: List<WordId>, borders: List<List<Border>> }

// The lines after the first are overwritten as their tiles finish.
fn Lines.new(spacing: TileSize, take words: List<WordId>, take first: List<Border>) -> Lines {
  Lines { spacing, borders: List.filled(words.size.ceil_div(spacing) + 1, first), words }
}

fn Lines.tile_count(self) -> Size { @borders.size - 1 }

// Returns the first row or column of the tiles that come after a line, and one past their last.
fn Lines.extent(self, line: Size) -> (Size, Size) {
  claim result.0 == @place(line) and result.1 == @place(line + 1)

  (min(line * @spacing, @words.size), min((line + 1) * @spacing, @words.size))
}

// How many words come before a line.
spec fn Lines.place(self, line: Int) -> Int { min(line * @spacing, @words.size) }

// The edges of a region's tiles, which are all that's kept of it.
pub type Grid { across: Lines, down: Lines }

spec fn Grid.region(self) -> Region {
  Region {
    book: @across.words,
    heard: @down.words,
    top: @across.borders.get(0) else [],
    left: @down.borders.get(0) else [],
  }
}

// All that it takes to fill a tile.
data Job {
  place: Place,
  book: List<WordId>,
  heard: List<WordId>,
  top: List<Border>,
  left: List<Border>,
} where top.size == heard.size, left.size == book.size

spec fn Job.tile(self) -> Region {
  Region { book: @book, heard: @heard, top: @top, left: @left }
}

type Done { job: Job, bottom: List<Border>, right: List<Border> }
  claim @job.tile().ends_at(@bottom, @right)

// Each finished tile's bottom and right edges are those of the region's cells there.
type Agenda { grid: Grid, schedule: Schedule }
  claim @grid.fits(@schedule)
  claim every row in 0..@schedule.height() {
    every column in 0..@schedule.width() {
      if @schedule.has_finished(row, column) { @grid.has_filled(row, column) }
    }
  }

spec fn Grid.fits(self, schedule: Schedule) -> Bool {
  @across.borders.size == schedule.height() + 1
    and @down.borders.size == schedule.width() + 1
    and @across.place(schedule.height()) == @across.words.size
    and @down.place(schedule.width()) == @down.words.size
    and (every line in @across.borders { line.size == @down.words.size })
    and (every line in @down.borders { line.size == @across.words.size })
    and (@across.words.size > 0 or schedule.height() == 0)
}

// The line above a tile is right, or the one to its left is.
spec fn Grid.has_top(self, row: Int, column: Int) -> Bool {
  every j in @down.place(column)..@down.place(column + 1) {
    @across.borders.get(row) is some(line) and line.get(j) == @region().above(@across.place(row), j)
  }
}

spec fn Grid.has_left(self, row: Int, column: Int) -> Bool {
  every i in @across.place(row)..@across.place(row + 1) {
    @down.borders.get(column) is some(line)
      and line.get(i) == @region().beside(i, @down.place(column))
  }
}

spec fn Grid.has_filled(self, row: Int, column: Int) -> Bool {
  @has_top(row + 1, column) and @has_left(row, column + 1)
}

pub spec fn Grid.is_of(self, region: Region) -> Bool {
  @across.borders.last() is some(bottom)
    and @down.borders.last() is some(right)
    and region.ends_at(bottom, right)
}

pub fn fill(
  top: Side,
  left: Side,
  tile_height: TileSize,
  tile_width: TileSize,
  threads: Int,
) -> Grid {
  require threads > 0
  claim result.is_of(region_of(top, left))

  done = parallel.work_through(
    Agenda.new(top, left, tile_height, tile_width),
    at_once: threads,
    next: (edit agenda) => agenda.start_next(),
    run: (take job) => job.run(),
    finish: (edit agenda, take tile) => agenda.finish(tile),
  )

  done.into_grid(top, left)
}

// The same wavefront on just this thread, so that other threads can have regions of their own.
pub fn fill_alone(top: Side, left: Side, tile_height: TileSize, tile_width: TileSize) -> Grid {
  claim result.is_of(region_of(top, left))

  var agenda = Agenda.new(top, left, tile_height, tile_width)
  while agenda.start_next() is some(job) { agenda.finish(job.run()) }
  agenda.into_grid(top, left)
}

fn Job.run(take self) -> Done {
  var bottom = copy @top, right = copy @left
  tile.fill(@book, @heard, edit bottom, edit right)
  Done { job: self, bottom, right }
}

fn Agenda.new(top: Side, left: Side, tile_height: TileSize, tile_width: TileSize) -> Agenda {
  across = Lines.new(tile_height, left.words, top.borders)
  down = Lines.new(tile_width, top.words, left.borders)
  schedule = Schedule.new(across.tile_count(), down.tile_count())
  Agenda { grid: Grid { across, down }, schedule }
}

// A proof can't see what the threads do with an agenda or a job. So this and `finish` check that
// what comes back is what was handed out, which takes little time next to filling it.
fn Agenda.into_grid(take self, top: Side, left: Side) -> Grid {
  claim result.is_of(region_of(top, left))

  if not @schedule.is_complete() { panic("the wavefront stopped before its last tile") }
  (across, down) = (@grid.across, @grid.down)
  is_same = across.words == left.words
    and down.words == top.words
    and across.borders[0] == top.borders
    and down.borders[0] == left.borders
  if not is_same { panic("the wavefront filled another region") }
  proof @has_bottom(@schedule.width())
  proof @has_right(@schedule.height())
  take @grid
}

proof fn Agenda.has_bottom(self, columns: Int) {
  require @schedule.has_finished_all(), 0 <= columns <= @schedule.width()
  claim every j in 0..@grid.down.place(columns) {
    @grid.across.borders[@schedule.height()][j] == @grid.region().above(@grid.across.words.size, j)
  }

  decreases columns

  if columns > 0 { @has_bottom(columns - 1) }
}

proof fn Agenda.has_right(self, rows: Int) {
  require @schedule.has_finished_all(), 0 <= rows <= @schedule.height()
  claim every i in 0..@grid.across.place(rows) {
    @grid.down.borders[@schedule.width()][i] == @grid.region().beside(i, @grid.down.words.size)
  }

  decreases rows

  if rows > 0 { @has_right(rows - 1) }
}

fn Agenda.start_next(edit self) -> Job? {
  place = try @schedule.start_next()
  (first_row, end_row) = @grid.across.extent(place.row)
  (first_column, end_column) = @grid.down.extent(place.column)
  Job {
    place,
    book: @grid.across.words[first_row..end_row],
    heard: @grid.down.words[first_column..end_column],
    top: @grid.across.borders[place.row][first_column..end_column],
    left: @grid.down.borders[place.column][first_row..end_row],
  }
}

fn Agenda.finish(edit self, done: Done) {
  place = done.job.place
  @schedule.finish(place)
  prove place.row == 0 or @grid.has_filled(place.row - 1, place.column)
  prove place.column == 0 or @grid.has_filled(place.row, place.column - 1)
  @grid.store(done)
}

fn Grid.store(edit self, done: Done) {
  spec row = done.job.place.row
  spec column = done.job.place.column
  proved require @across.borders.size > 0 and @down.borders.size > 0
  proved require (row == 0 or @has_top(row, column)) and (column == 0 or @has_left(row, column))
  claim @has_filled(row, column)
  claim every i: Size, j: Size {
    if (old self).has_filled(i, j) { @has_filled(i, j) }
  }

  claim every schedule: Schedule {
    if (old self).fits(schedule) { @fits(schedule) }
  }

  job = done.job
  (first_row, end_row) = @across.extent(job.place.row)
  (first_column, end_column) = @down.extent(job.place.column)
  is_same = job.book == @across.words[first_row..end_row]
    and job.heard == @down.words[first_column..end_column]
    and job.top == @across.borders[job.place.row][first_column..end_column]
    and job.left == @down.borders[job.place.column][first_row..end_row]
  if not is_same { panic("a tile was filled from other edges than its own") }

  spec region = @region()
  prove every j, border in done.bottom { border == region.above(end_row, first_column + j) } by {
    region.tile_agrees(job.tile(), first_row, first_column, job.book.size, j)
  }

  prove every i, border in done.right { border == region.beside(first_row + i, end_column) } by {
    region.tile_agrees(job.tile(), first_row, first_column, i, job.heard.size)
  }

  @across.borders[job.place.row + 1][first_column..end_column].copy_from(done.bottom)
  @down.borders[job.place.column + 1][first_row..end_row].copy_from(done.right)
}

// Returns the borders along the top of a row of tiles, all the way across the region.
fn Grid.above(self, tile_row: Size) -> [Border] { @across.borders[tile_row] }

// Returns the borders down the left of a column of tiles.
fn Grid.left_of(self, tile_column: Size) -> [Border] { @down.borders[tile_column] }

pub fn Grid.bottom(self) -> [Border] { @above(@across.tile_count()) }

pub fn Grid.right(self) -> [Border] { @left_of(@down.tile_count()) }

// Returns the top and left of the tile that has the last of the region's first `rows` rows and
// `columns` columns, without the part of that tile which comes after them.
pub fn Grid.tile_up_to(self, top: Side, left: Side, rows: Size, columns: Size) -> (Side, Side) {
  require 0 < rows <= left.words.size, 0 < columns <= top.words.size

  (tile_row, tile_column) = ((rows - 1) / @across.spacing, (columns - 1) / @down.spacing)
  (row, column) = (tile_row * @across.spacing, tile_column * @down.spacing)
  (
    Side { words: top.words[column..columns], borders: @above(tile_row)[column..columns] },
    Side { words: left.words[row..rows], borders: @left_of(tile_column)[row..rows] },
  )
}
