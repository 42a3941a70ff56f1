// Decides which tile of a grid to start next.

pub data Place { row: Size, column: Size }

// A row's tiles finish from left to right, so only the first unfinished one can be running.
data Progress { finished: Size = 0, is_running: Bool = false }

pub type Schedule { columns: Size, rows: List<Progress> }
  // A tile is running only after its upper neighbor has finished.
  claim every row, progress in @rows {
    if progress.is_running {
      progress.finished < @columns and (row == 0 or progress.finished < @rows[row - 1].finished)
    }
  }

pub spec fn Schedule.height(self) -> Int { @rows.size }

pub spec fn Schedule.width(self) -> Int { @columns }

pub fn Schedule.new(rows: Size, columns: Size) -> Schedule {
  claim result.height() == rows and result.width() == columns
  claim every row in 0..rows {
    not result.has_finished(row, 0) and not result.is_running(row, 0)
  }

  Schedule { columns, rows: List.filled(rows, Progress {}) }
}

// Returns a tile that can start now, from the earliest diagonal that has one.
pub fn Schedule.start_next(edit self) -> Place? {
  // A tile starts only once, and only when its upper and left neighbors have finished.
  claim if result is some(place) {
    (old self).can_start(place.row, place.column) and @is_running(place.row, place.column)
  }

  // No tile is kept waiting after that.
  claim if result is none {
    every row in 0..@rows.size {
      every column in 0..@columns { not @can_start(row, column) }
    }
  }

  // Starting a tile finishes none.
  claim every row: Size, column: Size {
    @has_finished(row, column) == (old self).has_finished(row, column)
  }

  var next: Place? = none
  for row, progress in @rows {
    column = progress.finished
    if progress.is_running or column >= @columns { continue }
    if row > 0 and @rows[row - 1].finished <= column { continue }
    if next is some(other) and other.row + other.column <= row + column { continue }
    next = Place { row, column }
  }

  if next is some(place) { @rows[place.row].is_running = true }
  next
}

pub fn Schedule.finish(edit self, place: Place) {
  require place.row < @rows.size
  require @rows[place.row] == Progress { finished: place.column, is_running: true }

  // This tile, and no other, becomes finished.
  claim every row: Size, column: Size {
    @has_finished(row, column)
      == ((old self).has_finished(row, column) or (row == place.row and column == place.column))
  }

  @rows[place.row] = Progress { finished: place.column + 1 }
}

pub fn Schedule.is_complete(self) -> Bool {
  claim if result { @has_finished_all() }

  @rows.all(progress => progress.finished == @columns)
}

pub spec fn Schedule.has_finished_all(self) -> Bool {
  every row in 0..@height() {
    every column in 0..@width() { @has_finished(row, column) }
  }
}

pub spec fn Schedule.has_finished(self, row: Int, column: Int) -> Bool {
  0 <= row < @rows.size and column < @rows[row].finished
}

spec fn Schedule.is_running(self, row: Int, column: Int) -> Bool {
  0 <= row < @rows.size and column == @rows[row].finished and @rows[row].is_running
}

spec fn Schedule.can_start(self, row: Int, column: Int) -> Bool {
  0 <= row < @rows.size
    and 0 <= column < @columns
    and not @has_finished(row, column)
    and not @is_running(row, column)
    and (row == 0 or @has_finished(row - 1, column))
    and (column == 0 or @has_finished(row, column - 1))
}
