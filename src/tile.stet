// Fills one tile of the scoring table with vectors, and keeps only its edges.
//
// A tile is cut into strips, and a strip's rows are dealt to the lanes, a run of them to each. Each
// lane works one column behind the lane above it, so no lane needs what another is still computing:
//
//     lane 0   . . . x      At each step, a lane goes down its rows in the column marked x, and
//              . . . x      leaves its bottom border for the next lane to use at the next step.
//     lane 1   . . x
//              . . x
//     lane 2   . x
//              . x
import ./alignment { WordId }
import ./cell { Border }
import ./small_tile { id_byte }

const lanes = 64

// A strip with this many rows in each lane takes 16 KB, which stays in the first-level cache.
const max_depth = 64

// Turns a tile's top edge into its bottom edge, and its left edge into its right edge.
pub fn fill(book: [WordId], heard: [WordId], edit top: [Border], edit left: [Border]) {
  require top.size == heard.size, left.size == book.size
  tested claim same as plain_fill

  if max(book.size, heard.size) <= small_tile.max_size {
    small_tile.fill(book, heard, edit top, edit left)
  } else if fit_two_bytes(book) and fit_two_bytes(heard) {
    fill_strips<2>(book, heard, edit top, edit left)
  } else {
    fill_strips<4>(book, heard, edit top, edit left)
  }
}

fn plain_fill(book: [WordId], heard: [WordId], edit top: [Border], edit left: [Border]) {
  require top.size == heard.size, left.size == book.size

  for row, word in book {
    for column, other in heard {
      (top[column], left[row]) = cell.cross(word == other, top[column], left[row])
    }
  }
}

fn fit_two_bytes(words: [WordId]) -> Bool { words.all(word => word < 1 << 16) }

// A word and a border for each lane. An id is split into its n bytes, so that all are byte vectors.
type Vectors<n> { ids: [[u8; lanes]; n], rises: [i8; lanes], gaps: [i8; lanes] }

fn Vectors.new<n>() -> Vectors<n> {
  Vectors { ids: [[0; lanes]; n], rises: [0; lanes], gaps: [0; lanes] }
}

// The heard words and the borders below them. They're stored from right to left, so that the lanes'
// columns are adjacent, and padded at both ends for the lanes that are outside the tile.
type Columns<n> { width: Size, ids: [List<u8>; n], rises: List<i8>, gaps: List<i8> }

inline fn Columns.position<n>(self, column: Int) -> Int { @width + lanes - 1 - column }

fn Columns.new<n>(heard: [WordId], top: [Border]) -> Columns<n> {
  size = heard.size + 2 * lanes
  var columns = Columns<n> {
    width: heard.size,
    ids: [List<u8>.filled(size, 0); n],
    rises: List.filled(size, 0),
    gaps: List.filled(size, 0),
  }

  for column, word in heard {
    at = columns.position(column)
    for byte in 0..n { columns.ids[byte][at] = id_byte(word, byte) }
    (columns.rises[at], columns.gaps[at]) = (top[column].rise, top[column].gap)
  }

  columns
}

fn fill_strips<n>(book: [WordId], heard: [WordId], edit top: [Border], edit left: [Border]) {
  var columns = Columns<n>.new(heard, top), start = 0
  while start < book.size {
    // The last strip may have one row for each of only some lanes.
    lanes_used = min(book.size - start, lanes)
    depth = min((book.size - start) / lanes_used, max_depth)
    end = start + lanes_used * depth
    fill_strip(book[start..end], edit left[start..end], depth, edit columns)
    start = end
  }

  for column, edit border in top {
    at = columns.position(column)
    border = Border { rise: columns.rises[at], gap: columns.gaps[at] }
  }
}

// Gives `depth` rows to each lane, for as many lanes as that takes.
fn fill_strip<n>(book: [WordId], edit left: [Border], depth: Size, edit columns: Columns<n>) {
  lanes_used = book.size / depth
  var rows = List.filled(depth, Vectors<n>.new())
  for level, edit vectors in rows {
    for lane in 0..lanes_used {
      row = lane * depth + level
      for byte in 0..n { vectors.ids[byte][lane] = id_byte(book[row], byte) }
      (vectors.rises[lane], vectors.gaps[lane]) = (left[row].rise, left[row].gap)
    }
  }

  sweep(edit rows, lanes_used, edit columns)
  for level, vectors in rows {
    for lane in 0..lanes_used {
      left[lane * depth + level] = Border { rise: vectors.rises[lane], gap: vectors.gaps[lane] }
    }
  }
}

// Moves the lanes across the tile, from the first one's first column to the last one's last.
simd fn sweep<n>(edit rows: [Vectors<n>], lanes_used: Size, edit columns: Columns<n>) {
  for lead in 0..columns.width + lanes_used - 1 {
    first_lane = u8(max(lead + 1 - columns.width, 0))
    end_lane = u8(min(lead + 1, lanes_used))

    // Most steps have every lane inside the tile, and get a copy of the loop with no masks.
    if end_lane - first_lane == lanes {
      descend(edit rows, edit columns, lead, _ => true)
    } else {
      descend(edit rows, edit columns, lead, lane => (first_lane <= lane) & (lane < end_lane))
    }
  }
}

// Takes each lane down its rows in one column, where lane 0's column is `lead`.
inline fn descend<n>(
  edit rows: [Vectors<n>],
  edit columns: Columns<n>,
  lead: Size,
  is_inside: fn(u8) -> Bool,
) {
  at = columns.position(lead)
  var ids = [[u8(0); lanes]; n], rises = [i8(0); lanes], gaps = [i8(0); lanes]
  for byte in 0..n { load(edit ids[byte], columns.ids[byte][at..at + lanes]) }
  load(edit rises, columns.rises[at..at + lanes])
  load(edit gaps, columns.gaps[at..at + lanes])

  for edit row in rows {
    var left_rises = row.rises, left_gaps = row.gaps
    for lane in 0..lanes {
      var difference: u8 = 0
      for byte in 0..n { difference |= ids[byte][lane] ^ row.ids[byte][lane] }
      top = Border { rise: rises[lane], gap: gaps[lane] }
      left = Border { rise: left_rises[lane], gap: left_gaps[lane] }
      (bottom, right) = cell.cross(difference == 0, top, left)

      inside = is_inside(u8(lane))
      rises[lane] = if inside { bottom.rise } else { top.rise }
      gaps[lane] = if inside { bottom.gap } else { top.gap }
      left_rises[lane] = if inside { right.rise } else { left.rise }
      left_gaps[lane] = if inside { right.gap } else { left.gap }
    }

    row.rises = left_rises
    row.gaps = left_gaps
  }

  store(rises, edit columns.rises[at..at + lanes])
  store(gaps, edit columns.gaps[at..at + lanes])
}

inline fn load<T: Plain>(edit vector: [T; lanes], from: [T]) {
  require from.size == lanes

  for lane in 0..lanes { vector[lane] = from[lane] }
}

inline fn store<T: Plain>(vector: [T; lanes], edit to: [T]) {
  require to.size == lanes

  for lane in 0..lanes { to[lane] = vector[lane] }
}
