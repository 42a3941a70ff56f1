// Fills a tile that's no larger than a vector either way, one diagonal of cells at each step.
//
// Each lane has a row, from the bottom one up, and works one column ahead of the lane before it. So
// the borders stay in registers, and those below the cells move down a lane at each step.
import ./alignment { WordId }
import ./cell { Border }
import ./paths { Texts }
import ./scores { Region }

pub const max_size = 64

// The `gap` of the top and left borders of each cell on a diagonal.
data Diagonal { top: [i8; max_size], left: [i8; max_size] }

// All that a walk needs to know about each cell of a tile, and the rise along the tile's bottom.
pub type Cells { height: Size, diagonals: List<Diagonal>, pub readonly bottom_rise: Int }

// Returns the `gap` of a cell's top and left borders.
pub inline fn Cells.gaps_at(self, row: Size, column: Size) -> (i8, i8) {
  diagonal = @diagonals[row + column]
  (diagonal.top[@height - 1 - row], diagonal.left[@height - 1 - row])
}

pub simd fn cells(book: [WordId], heard: [WordId], top: [Border], left: [Border]) -> Cells {
  require top.size == heard.size <= max_size, left.size == book.size <= max_size

  // Going down the left of a whole table and along its bottom leads to its best score.
  claim if Region { book, heard, top, left }.is_whole() {
    cell.rise_of(left) + result.bottom_rise
      == scores.best(Texts { book, heard }, book.size, heard.size)
  }

  spec tile = Region { book, heard, top, left }
  if book.is_empty() {
    return Cells { height: 0, diagonals: [], bottom_rise: cell.total_rise(top) }
  }

  var diagonals = List<Diagonal>()
  diagonals.reserve(book.size + heard.size)
  right = sweep(book, heard, top, left, (_, diagonal, _) => diagonals.push(diagonal))

  // Both ways around the tile lead to the same score.
  right_rise = cell.total_rise(right[..book.size])
  proof if tile.is_whole() { tile.rises_add_up([], right[..book.size].reversed()) }
  bottom_rise = cell.total_rise(top) + right_rise - cell.total_rise(left)
  Cells { height: book.size, diagonals, bottom_rise }
}

// Turns a tile's top edge into its bottom edge, and its left edge into its right edge.
pub simd fn fill(book: [WordId], heard: [WordId], edit top: [Border], edit left: [Border]) {
  require top.size == heard.size <= max_size, left.size == book.size <= max_size
  claim Region { book, heard, top: old top, left: old left }.ends_at(top, left)

  spec tile = Region { book, heard, top, left }
  proof tile.starts_at_edges()
  if book.is_empty() { return }
  var bottoms = [Border { rise: 0, gap: 0 }; 2 * max_size]
  right = sweep(book, heard, top, left, (step, _, bottom) => {
    invariant every column in 0..step + 1 - book.size {
      bottoms[book.size - 1 + column] == tile.above(book.size, column)
    }

    bottoms[step] = bottom
  })

  top.copy_from(bottoms[book.size - 1..][..heard.size])
  for row, edit border in left { border = right[book.size - 1 - row] }
}

// Passes `visit` each step's number, its diagonal, and the border that it leaves below lane 0.
// Returns each lane's right border.
inline fn sweep(
  book: [WordId],
  heard: [WordId],
  top: [Border],
  left: [Border],
  visit: fn(Int, Diagonal, Border),
) -> [Border; max_size] {
  require top.size == heard.size <= max_size, left.size == book.size, 0 < book.size <= max_size
  claim every lane in 0..book.size {
    result[lane] == Region { book, heard, top, left }.beside(book.size - 1 - lane, heard.size)
  }

  spec tile = Region { book, heard, top, left }
  proof tile.starts_at_edges()

  // Ids are split into bytes, so that all the vectors have as many lanes. The lanes that are
  // outside the tile read padding.
  var borders = [Border { rise: 0, gap: 0 }; 2 * max_size]
  var row_ids = [[u8(0); max_size]; 4], column_ids = [[u8(0); 3 * max_size]; 4]
  var left_rises = [i8(0); max_size], left_gaps = [i8(0); max_size]
  split_ids(book, heard, edit row_ids, edit column_ids)
  borders[max_size - left.size..max_size].copy_from(left)
  for lane in 0..max_size {
    border = borders[max_size - 1 - lane]
    (left_rises[lane], left_gaps[lane]) = (border.rise, border.gap)
  }

  borders[..top.size].copy_from(top)
  (top_lane, width) = (book.size - 1, u8(heard.size))
  var below_rises = [i8(0); max_size], below_gaps = [i8(0); max_size], columns = [u8(0); max_size]
  for lane in 0..max_size { columns[lane] = u8(lane) -% u8(top_lane) }

  for step in 0..top_lane + heard.size {
    invariant every lane in 0..book.size {
      (row, column) = (top_lane - lane, step - top_lane + lane)
      Int(columns[lane]) == (if column < 0 { column + 256 } else { column })
        and Border { rise: left_rises[lane], gap: left_gaps[lane] }
          == tile.beside(row, min(max(column, 0), heard.size))
        and if 0 < column <= heard.size {
          Border { rise: below_rises[lane], gap: below_gaps[lane] }
            == tile.above(row + 1, column - 1)
        }
    }

    var rises = [i8(0); max_size], gaps = [i8(0); max_size]
    entering = borders[step]
    for lane in 0..max_size {
      invariant every k in 0..lane {
        Border { rise: rises[k], gap: gaps[k] }
          == if k == top_lane {
            entering
          } else {
            Border { rise: below_rises[(k + 1) % max_size], gap: below_gaps[(k + 1) % max_size] }
          }
      }

      (rise, gap) = (below_rises[(lane + 1) % max_size], below_gaps[(lane + 1) % max_size])
      rises[lane] = if u8(lane) == u8(top_lane) { entering.rise } else { rise }
      gaps[lane] = if u8(lane) == u8(top_lane) { entering.gap } else { gap }
    }

    differences = compare(row_ids, column_ids, max_size + step - top_lane)
    prove every lane in 0..book.size {
      (row, column) = (top_lane - lane, step - top_lane + lane)
      if 0 <= column < heard.size {
        cell.cross(
          differences[lane] == 0,
          Border { rise: rises[lane], gap: gaps[lane] },
          Border { rise: left_rises[lane], gap: left_gaps[lane] },
        ) == (tile.above(row + 1, column), tile.beside(row, column + 1))
      }
    } by {
      (row, column) = (top_lane - lane, step - top_lane + lane)
      tile.crosses(row, column)
      if 0 <= column < heard.size { bytes_decide(book[row], heard[column]) }
    }

    diagonal = Diagonal { top: gaps, left: left_gaps }
    spec (old_rises, old_columns) = (left_rises, columns)
    for lane in 0..max_size {
      invariant every k in 0..max_size {
        before = Border { rise: old_rises[k], gap: diagonal.left[k] }
        crossed = cell.cross(differences[k] == 0, Border { rise: rises[k], gap: gaps[k] }, before)
        Border { rise: left_rises[k], gap: left_gaps[k] }
            == (if k < lane and old_columns[k] < width { crossed.1 } else { before })
          and columns[k] == (if k < lane { old_columns[k] +% 1 } else { old_columns[k] })
          and if k < lane {
            Border { rise: below_rises[k], gap: below_gaps[k] } == crossed.0
          }
      }

      above = Border { rise: rises[lane], gap: gaps[lane] }
      beside = Border { rise: left_rises[lane], gap: left_gaps[lane] }
      (bottom, right) = cell.cross(differences[lane] == 0, above, beside)
      (below_rises[lane], below_gaps[lane]) = (bottom.rise, bottom.gap)

      // A column before the first has wrapped around.
      left_rises[lane] = if columns[lane] < width { right.rise } else { beside.rise }
      left_gaps[lane] = if columns[lane] < width { right.gap } else { beside.gap }
      columns[lane] = columns[lane] +% 1
    }

    visit(step, diagonal, Border { rise: below_rises[0], gap: below_gaps[0] })
  }

  var right = [Border { rise: 0, gap: 0 }; max_size]
  for lane in 0..max_size {
    right[lane] = Border { rise: left_rises[lane], gap: left_gaps[lane] }
  }

  right
}

inline fn split_ids(
  book: [WordId],
  heard: [WordId],
  edit row_ids: [[u8; max_size]; 4],
  edit column_ids: [[u8; 3 * max_size]; 4],
) {
  require book.size <= max_size, heard.size <= max_size
  claim every byte in 0..4 {
    (every lane in 0..book.size {
      row_ids[byte][lane] == id_byte(book[book.size - 1 - lane], byte)
    })
      and every column, word in heard { column_ids[byte][max_size + column] == id_byte(word, byte) }
  }

  var words = [WordId(0); 2 * max_size]
  words[max_size - book.size..max_size].copy_from(book)
  words[max_size..max_size + heard.size].copy_from(heard)
  for byte in 0..4 {
    invariant every done in 0..byte {
      every k in 0..max_size {
        row_ids[done][k] == id_byte(words[max_size - 1 - k], done)
          and column_ids[done][max_size + k] == id_byte(words[max_size + k], done)
      }
    }

    edit rows = row_ids[byte]
    for lane in 0..max_size { rows[lane] = id_byte(words[max_size - 1 - lane], byte) }
    edit columns = column_ids[byte]
    for lane in 0..max_size {
      columns[max_size + lane] = id_byte(words[max_size + lane], byte)
    }
  }
}

// A lane gets 0 if its word matches, where lane 0's column is at `first`.
inline fn compare(
  row_ids: [[u8; max_size]; 4],
  column_ids: [[u8; 3 * max_size]; 4],
  first: Size,
) -> [u8; max_size] {
  require first <= 2 * max_size
  claim every lane in 0..max_size {
    (result[lane] == 0)
      == every byte in 0..4 { row_ids[byte][lane] == column_ids[byte][first + lane] }
  }

  var differences = [u8(0); max_size]
  for byte in 0..4 {
    for lane in 0..max_size {
      differences[lane] |= row_ids[byte][lane] ^ column_ids[byte][first + lane]
    }
  }

  differences
}

pub proof fn bytes_decide(one: WordId, other: WordId) {
  claim (one == other)
    == (id_byte(one, 0) == id_byte(other, 0)
      and id_byte(one, 1) == id_byte(other, 1)
      and id_byte(one, 2) == id_byte(other, 2)
      and id_byte(one, 3) == id_byte(other, 3))
  claim if one < 1 << 16 { id_byte(one, 2) == 0 and id_byte(one, 3) == 0 }
  claim if other < 1 << 16 { id_byte(other, 2) == 0 and id_byte(other, 3) == 0 }
}

pub inline fn id_byte(word: WordId, byte: Int) -> u8 { u8.wrap(word >> (8 * byte)) }
