// Finds the best alignment, by filling the scoring table and walking back through it.
import ./alignment { Alignment, Pair, WordId }
import ./cell { Border, Move }

// A walk from the table's bottom right corner. It has yet to cross `row` rows and `column` columns.
type Walk { row: Size, column: Size, last_move: Move = :pair, pairs: List<Pair> = [] }

pub fn align(book: [WordId], heard: [WordId]) -> Alignment {
  var walk = Walk { row: book.size, column: heard.size }
  walk.cross_cells(book, heard, cell.outer_edge(heard.size), cell.outer_edge(book.size))

  // The walk has reached the top or the left edge, so the rest is one gap.
  walk.pairs.reverse()
  Alignment { book_size: book.size, heard_size: heard.size, pairs: walk.pairs }
}

// Walks to the top or left edge of the region that ends where the walk stands, and has these words
// and edges. It keeps every cell of the region.
fn Walk.cross_cells(edit self, book: [WordId], heard: [WordId], top: [Border], left: [Border]) {
  require top.size == heard.size, left.size == book.size

  var above = copy top, inputs = List<(Border, Border)>()
  inputs.reserve(book.size * heard.size)
  for row, word in book {
    var beside = left[row]
    for column, other in heard {
      inputs.push((above[column], beside))
      (above[column], beside) = cell.cross(word == other, above[column], beside)
    }
  }

  (first_row, first_column) = (@row - book.size, @column - heard.size)
  while @row > first_row and @column > first_column {
    (row, column) = (@row - first_row - 1, @column - first_column - 1)
    (cell_top, cell_left) = inputs[row * heard.size + column]
    @step(cell.best_move(book[row] == heard[column], cell_top, cell_left, @last_move))
  }
}

fn Walk.step(edit self, move: Move) {
  if move != :extra { @row -= 1 }
  if move != :skip { @column -= 1 }
  if move == :pair { @pairs.push(Pair { book: @row, heard: @column }) }
  @last_move = move
}
