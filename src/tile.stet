// Fills one tile of the scoring table with vectors, and keeps only its edges.
//
// A tile is cut into strips, and a strip's rows are dealt to the lanes, a run of them to each. Each
// lane works one column behind the lane above it, so no lane needs what another is still computing:
//
//     lane 0   . . . x      At each step, a lane goes down its rows in the column marked x, and
//              . . . x      leaves its bottom border for the next lane to use at the next step.
//     lane 1   . . x
//              . . x
//     lane 2   . x
//              . x
part tile_proof

import ./alignment { WordId }
import ./cell { Border }
import ./scores { Region }
import ./small_tile { id_byte }

const lanes = 64

// A strip with this many rows in each lane takes 16 KB, which stays in the first-level cache.
const max_depth = 64

// Turns a tile's top edge into its bottom edge, and its left edge into its right edge.
pub fn fill(book: [WordId], heard: [WordId], edit top: [Border], edit left: [Border]) {
  require top.size == heard.size, left.size == book.size
  claim Region { book, heard, top: old top, left: old left }.ends_at(top, left)
  claim same as plain_fill

  if max(book.size, heard.size) <= small_tile.max_size {
    small_tile.fill(book, heard, edit top, edit left)
  } else if fit_two_bytes(book) and fit_two_bytes(heard) {
    fill_strips<2>(book, heard, edit top, edit left)
  } else {
    fill_strips<4>(book, heard, edit top, edit left)
  }
}

fn plain_fill(book: [WordId], heard: [WordId], edit top: [Border], edit left: [Border]) {
  require top.size == heard.size, left.size == book.size
  claim Region { book, heard, top: old top, left: old left }.ends_at(top, left)

  spec tile = Region { book, heard, top, left }
  for row, word in book {
    invariant every i, border in left {
      border == tile.beside(i, if i < row { heard.size } else { 0 })
    }

    for column, other in heard {
      invariant every j, border in top { border == tile.above(row + Int(j < column), j) }
      invariant left[row] == tile.beside(row, column)

      (top[column], left[row]) = cell.cross(word == other, top[column], left[row])
    }
  }
}

fn fit_two_bytes(words: [WordId]) -> Bool { words.all(word => word < 1 << 16) }

// A word and a border for each lane. An id is split into its n bytes, so that all are byte vectors.
type Vectors<n> { ids: [[u8; lanes]; n], rises: [i8; lanes], gaps: [i8; lanes] }

fn Vectors.new<n>() -> Vectors<n> {
  Vectors { ids: [[0; lanes]; n], rises: [0; lanes], gaps: [0; lanes] }
}

// The heard words and the borders below them. They're stored from right to left, so that the lanes'
// columns are adjacent, and padded at both ends for the lanes that are outside the tile.
type Columns<n> { width: Size, ids: [List<u8>; n], rises: List<i8>, gaps: List<i8> }

inline fn Columns.position<n>(self, column: Int) -> Int { @width + lanes - 1 - column }

fn Columns.new<n>(heard: [WordId], top: [Border]) -> Columns<n> {
  claim result.width == heard.size and every column, word in heard {
    at = heard.size + lanes - 1 - column
    result.has_word(at, word) and top.get(column) is some(border) and result.has_border(at, border)
  }

  size = heard.size + 2 * lanes
  var columns = Columns<n> {
    width: heard.size,
    ids: [List<u8>.filled(size, 0); n],
    rises: List.filled(size, 0),
    gaps: List.filled(size, 0),
  }

  for column, word in heard {
    at = columns.position(column)
    for byte in 0..n { columns.ids[byte][at] = id_byte(word, byte) }
    (columns.rises[at], columns.gaps[at]) = (top[column].rise, top[column].gap)
  }

  columns
}

fn fill_strips<n>(book: [WordId], heard: [WordId], edit top: [Border], edit left: [Border]) {
  proved require top.size == heard.size and left.size == book.size
  proved require n == 4 or (n == 2 and fit_in_two(book) and fit_in_two(heard))
  claim Region { book, heard, top: old top, left: old left }.ends_at(top, left)

  spec tile = Region { book, heard, top, left }
  var columns = Columns<n>.new(heard, top), start = 0
  while start < book.size {
    invariant every row, border in left {
      border == tile.beside(row, if row < start { heard.size } else { 0 })
    }

    // The last strip may have one row for each of only some lanes.
    lanes_used = min(book.size - start, lanes)
    depth = min((book.size - start) / lanes_used, max_depth)
    end = start + lanes_used * depth
    spec strip = Strip { tile, start, depth, lanes_used }
    fill_strip(book[start..end], edit left[start..end], depth, edit columns, proof_only(strip))
    start = end
  }

  for column, edit border in top {
    at = columns.position(column)
    border = Border { rise: columns.rises[at], gap: columns.gaps[at] }
  }
}

// Gives `depth` rows to each lane, for as many lanes as that takes.
fn fill_strip<n>(
  book: [WordId],
  edit left: [Border],
  depth: Size,
  edit columns: Columns<n>,
  strip: ProofOnly<Strip>,
) {
  spec tile = strip.tile
  proved require 0 < depth == strip.depth and 0 < strip.lanes_used <= lanes and strip.start >= 0
  proved require left.size == book.size == strip.lanes_used * depth
  proved require columns.are_of(tile) and columns.are_above(tile, strip.start)
  proved require every i, word in book {
    tile.book.get(strip.start + i) == word and left[i] == tile.beside(strip.start + i, 0)
  }

  claim columns.are_of(tile) and columns.are_above(tile, strip.start + book.size)
  claim every i, border in left { border == tile.beside(strip.start + i, tile.heard.size) }

  lanes_used = book.size / depth
  prove lanes_used == strip.lanes_used
  var rows = List.filled(depth, Vectors<n>.new())
  for level in 0..depth {
    invariant rows.size == depth and every done in 0..level { strip.has_level(rows[done], done, 0) }

    edit vectors = rows[level]
    for lane in 0..lanes_used {
      invariant Strip { ..strip, lanes_used: lane }.has_level(vectors, level, 0)

      row = lane * depth + level
      vectors.set(lane, book[row], left[row])
    }
  }

  sweep(edit rows, lanes_used, edit columns, strip)
  for lane in 0..lanes_used {
    for level, vectors in rows {
      left[lane * depth + level] = Border { rise: vectors.rises[lane], gap: vectors.gaps[lane] }
    }
  }
}

inline fn Vectors.set<n>(edit self, lane: Int, word: WordId, border: Border) {
  claim @has_word(lane, word) and @has_border(lane, border)
  claim every other in 0..lanes {
    other == lane
      or (@rises[other] == old @rises[other]
        and @gaps[other] == old @gaps[other]
        and every byte in 0..n { @ids[byte][other] == old @ids[byte][other] })
  }

  for byte in 0..n { @ids[byte][lane] = id_byte(word, byte) }
  (@rises[lane], @gaps[lane]) = (border.rise, border.gap)
}

// Moves the lanes across the tile, from the first one's first column to the last one's last.
simd fn sweep<n>(
  edit rows: [Vectors<n>],
  lanes_used: Size,
  edit columns: Columns<n>,
  strip: ProofOnly<Strip>,
) {
  proved require lanes_used == strip.lanes_used and strip.is_at(rows, columns, 0)
  claim strip.is_at(rows, columns, columns.width + lanes_used - 1)

  for lead in 0..columns.width + lanes_used - 1 {
    // Each lane has done the columns before its own.
    invariant strip.is_at(rows, columns, lead)

    first_lane = u8(max(lead + 1 - columns.width, 0))
    end_lane = u8(min(lead + 1, lanes_used))

    // Most steps have every lane inside the tile, and get a copy of the loop with no masks.
    if end_lane - first_lane == lanes {
      descend(edit rows, edit columns, lead, strip, _ => true)
    } else {
      descend(
        edit rows,
        edit columns,
        lead,
        strip,
        lane => (first_lane <= lane) & (lane < end_lane),
      )
    }
  }
}

// Takes each lane down its rows in one column, where lane 0's column is `lead`.
inline fn descend<n>(
  edit rows: [Vectors<n>],
  edit columns: Columns<n>,
  lead: Size,
  strip: ProofOnly<Strip>,
  is_inside: fn(u8) -> Bool,
) {
  spec tile = strip.tile
  proved require strip.is_at(rows, columns, lead)
  proved require every lane in 0..lanes { is_inside(u8(lane)) == strip.is_busy(lane, lead) }
  claim strip.is_at(rows, columns, lead + 1)

  at = columns.position(lead)
  var ids = [[u8(0); lanes]; n], rises = [i8(0); lanes], gaps = [i8(0); lanes]
  for byte in 0..n {
    invariant every done in 0..byte {
      every lane in 0..lanes { columns.ids[done].get(at + lane) == ids[done][lane] }
    }

    load(edit ids[byte], columns.ids[byte][at..at + lanes])
  }

  load(edit rises, columns.rises[at..at + lanes])
  load(edit gaps, columns.gaps[at..at + lanes])
  prove every lane in 0..lanes {
    if strip.is_busy(lane, lead) {
      Vectors { ids, rises, gaps }.has_word(lane, tile.heard[lead - lane])
        and columns.has_border(at + lane, tile.above(strip.row(lane), lead - lane))
    }
  }

  for level in 0..rows.size {
    invariant every k, row in rows { strip.has_level(row, k, lead + Int(k < level)) }
    invariant every lane in 0..lanes {
      border = Border { rise: rises[lane], gap: gaps[lane] }
      if strip.is_busy(lane, lead) {
        border == tile.above(strip.row(lane) + level, lead - lane)
      } else {
        columns.has_border(at + lane, border)
      }
    }

    edit row = rows[level]
    prove every lane in 0..lanes {
      if strip.is_busy(lane, lead) {
        (r, c) = (strip.row(lane) + level, lead - lane)
        Vectors { ids, rises, gaps }.crossed(row, lane)
          == (tile.above(r + 1, c), tile.beside(r, c + 1))
      }
    } by {
      crosses_cell(
        tile,
        strip.row(lane) + level,
        lead - lane,
        Vectors { ids, rises, gaps },
        row,
        lane,
      )
    }

    cross_level(ids, edit rises, edit gaps, edit row, is_inside)
  }

  store(rises, edit columns.rises[at..at + lanes])
  store(gaps, edit columns.gaps[at..at + lanes])
}

// Crosses one cell in each lane that's inside the tile.
inline fn cross_level<n>(
  ids: [[u8; lanes]; n],
  edit rises: [i8; lanes],
  edit gaps: [i8; lanes],
  edit row: Vectors<n>,
  is_inside: fn(u8) -> Bool,
) {
  spec heard = Vectors { ids, rises: old rises, gaps: old gaps }
  claim row.ids == old row.ids
  claim every lane in 0..lanes {
    (Border { rise: rises[lane], gap: gaps[lane] }, row.border(lane))
      == if is_inside(u8(lane)) {
        heard.crossed(old row, lane)
      } else {
        (heard.border(lane), (old row).border(lane))
      }
  }

  var left_rises = row.rises, left_gaps = row.gaps
  for lane in 0..lanes {
    var difference: u8 = 0
    for byte in 0..n {
      invariant (difference == 0)
        == every done in 0..byte { ids[done][lane] == row.ids[done][lane] }

      difference |= ids[byte][lane] ^ row.ids[byte][lane]
    }

    top = Border { rise: rises[lane], gap: gaps[lane] }
    left = Border { rise: left_rises[lane], gap: left_gaps[lane] }
    (bottom, right) = cell.cross(difference == 0, top, left)

    inside = is_inside(u8(lane))
    rises[lane] = if inside { bottom.rise } else { top.rise }
    gaps[lane] = if inside { bottom.gap } else { top.gap }
    left_rises[lane] = if inside { right.rise } else { left.rise }
    left_gaps[lane] = if inside { right.gap } else { left.gap }
  }

  row.rises = left_rises
  row.gaps = left_gaps
}

inline fn load<T: Plain>(edit vector: [T; lanes], from: [T]) {
  require from.size == lanes

  for lane in 0..lanes { vector[lane] = from[lane] }
}

inline fn store<T: Plain>(vector: [T; lanes], edit to: [T]) {
  require to.size == lanes

  for lane in 0..lanes { to[lane] = vector[lane] }
}
