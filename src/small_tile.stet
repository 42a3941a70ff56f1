// Fills a tile that's no larger than a vector either way, one diagonal of cells at each step.
//
// Each lane has a row, from the bottom one up, and works one column ahead of the lane before it. So
// the borders stay in registers, and those below the cells move down a lane at each step.
import ./alignment { WordId }
import ./cell { Border }

pub const max_size = 64

// The `gap` of the top and left borders of each cell on a diagonal.
data Diagonal { top: [i8; max_size], left: [i8; max_size] }

// All that a walk needs to know about each cell of a tile, and the rise along the tile's bottom.
pub type Cells { height: Size, diagonals: List<Diagonal>, pub readonly bottom_rise: Int }

// Returns the `gap` of a cell's top and left borders.
pub inline fn Cells.gaps_at(self, row: Size, column: Size) -> (i8, i8) {
  diagonal = @diagonals[row + column]
  (diagonal.top[@height - 1 - row], diagonal.left[@height - 1 - row])
}

pub simd fn cells(book: [WordId], heard: [WordId], top: [Border], left: [Border]) -> Cells {
  require top.size == heard.size <= max_size, left.size == book.size <= max_size

  if book.is_empty() {
    return Cells { height: 0, diagonals: [], bottom_rise: cell.total_rise(top) }
  }

  var diagonals = List<Diagonal>()
  diagonals.reserve(book.size + heard.size)
  right = sweep(book, heard, top, left, (_, diagonal, _) => diagonals.push(diagonal))

  // Both ways around the tile lead to the same score.
  right_rise = cell.total_rise(right[..book.size])
  bottom_rise = cell.total_rise(top) + right_rise - cell.total_rise(left)
  Cells { height: book.size, diagonals, bottom_rise }
}

// Turns a tile's top edge into its bottom edge, and its left edge into its right edge.
pub simd fn fill(book: [WordId], heard: [WordId], edit top: [Border], edit left: [Border]) {
  require top.size == heard.size <= max_size, left.size == book.size <= max_size

  if book.is_empty() { return }
  var bottoms = [Border { rise: 0, gap: 0 }; 2 * max_size]
  right = sweep(book, heard, top, left, (step, _, bottom) => { bottoms[step] = bottom })
  top.copy_from(bottoms[book.size - 1..][..heard.size])
  for row, edit border in left { border = right[book.size - 1 - row] }
}

// Passes `visit` each step's number, its diagonal, and the border that it leaves below lane 0.
// Returns each lane's right border.
inline fn sweep(
  book: [WordId],
  heard: [WordId],
  top: [Border],
  left: [Border],
  visit: fn(Size, Diagonal, Border),
) -> [Border; max_size] {
  require top.size == heard.size <= max_size, left.size == book.size, 0 < book.size <= max_size

  // Ids are split into bytes, so that all the vectors have as many lanes. The lanes that are
  // outside the tile read padding.
  var words = [WordId(0); 2 * max_size], borders = [Border { rise: 0, gap: 0 }; 2 * max_size]
  var row_ids = [[u8(0); max_size]; 4], column_ids = [[u8(0); 3 * max_size]; 4]
  var left_rises = [i8(0); max_size], left_gaps = [i8(0); max_size]
  words[max_size - book.size..max_size].copy_from(book)
  words[max_size..max_size + heard.size].copy_from(heard)
  borders[max_size - left.size..max_size].copy_from(left)
  for byte in 0..4 {
    for lane in 0..max_size {
      row_ids[byte][lane] = id_byte(words[max_size - 1 - lane], byte)
    }

    for lane in 0..max_size {
      column_ids[byte][max_size + lane] = id_byte(words[max_size + lane], byte)
    }
  }

  for lane in 0..max_size {
    border = borders[max_size - 1 - lane]
    (left_rises[lane], left_gaps[lane]) = (border.rise, border.gap)
  }

  borders[..top.size].copy_from(top)
  (top_lane, width) = (book.size - 1, u8(heard.size))
  var below_rises = [i8(0); max_size], below_gaps = [i8(0); max_size], columns = [u8(0); max_size]
  for lane in 0..max_size { columns[lane] = u8(lane) -% u8(top_lane) }

  for step in 0..top_lane + heard.size {
    var rises = [i8(0); max_size], gaps = [i8(0); max_size], differences = [u8(0); max_size]
    entering = borders[step]
    for lane in 0..max_size {
      (rise, gap) = (below_rises[(lane + 1) % max_size], below_gaps[(lane + 1) % max_size])
      rises[lane] = if u8(lane) == u8(top_lane) { entering.rise } else { rise }
      gaps[lane] = if u8(lane) == u8(top_lane) { entering.gap } else { gap }
    }

    for byte in 0..4 {
      for lane in 0..max_size {
        differences[lane] |= row_ids[byte][lane]
          ^ column_ids[byte][max_size + step - top_lane + lane]
      }
    }

    diagonal = Diagonal { top: gaps, left: left_gaps }
    for lane in 0..max_size {
      above = Border { rise: rises[lane], gap: gaps[lane] }
      beside = Border { rise: left_rises[lane], gap: left_gaps[lane] }
      (bottom, right) = cell.cross(differences[lane] == 0, above, beside)
      (below_rises[lane], below_gaps[lane]) = (bottom.rise, bottom.gap)

      // A column before the first has wrapped around.
      left_rises[lane] = if columns[lane] < width { right.rise } else { beside.rise }
      left_gaps[lane] = if columns[lane] < width { right.gap } else { beside.gap }
      columns[lane] = columns[lane] +% 1
    }

    visit(step, diagonal, Border { rise: below_rises[0], gap: below_gaps[0] })
  }

  var right = [Border { rise: 0, gap: 0 }; max_size]
  for lane in 0..max_size {
    right[lane] = Border { rise: left_rises[lane], gap: left_gaps[lane] }
  }

  right
}

pub inline fn id_byte(word: WordId, byte: Int) -> u8 { u8.wrap(word >> (8 * byte)) }
