// One cell of the scoring table.
//
// The table has a row for each book word and a column for each heard word. A cell's corners stand
// for the best scores of the words up to there, and its diagonal pairs its two words. The scores
// themselves are never stored, only the differences between neighbors (Gotoh's recurrence, in
// Suzuki and Kasahara's form). Those fit in a byte for a book of any length, so a vector holds
// many.
import ./alignment { gap_cost, match_score, misheard_score }

// One side of a cell. Both numbers are relative to the score at the side's top or left end.
pub data Border {
  rise: i8,  // the best score at its other end
  gap: i8,   // the best score that a gap has after going on from there, across the next cell
}

// The ways to cross a cell. A skip goes down, and an extra word goes right.
pub type Move = pair | skip | extra

// Returns the borders along the table's top or left edge, where the only alignment is one gap.
pub fn outer_edge(size: Size) -> List<Border> {
  claim result.size == size and is_outer_edge(result)

  List.filled_by(size, i => {
    rise: i8 = if i == 0 { -gap_cost } else { 0 }
    Border { rise, gap: rise - gap_cost }
  })
}

pub spec fn is_outer_edge(borders: [Border]) -> Bool {
  every i, border in borders {
    border.rise == (if i == 0 { -5 } else { 0 }) and border.gap == Int(border.rise) - 5
  }
}

pub fn total_rise(borders: [Border]) -> Int {
  claim result == rise_of(borders)

  borders.sum(border => Int(border.rise))
}

pub spec fn rise_of(borders: [Border]) -> Int { borders.sum(border => Int(border.rise)) }

pub proof fn outer_rise(borders: [Border]) {
  require is_outer_edge(borders)
  claim rise_of(borders) == if borders.size == 0 { 0 } else { -5 }
  decreases borders.size

  if borders.size > 0 { outer_rise(borders[..borders.size - 1]) }
}

// Returns a cell's bottom and right borders.
//
// Nothing wraps on a real table, as `Region.never_wraps` in scores.stet proves. The operators wrap
// only to keep overflow tests out of the vector loop.
pub inline fn cross(is_match: Bool, top: Border, left: Border) -> (Border, Border) {
  best = max(max(pair_score(is_match), left.gap), top.gap)
  new_gap = best -% gap_cost
  bottom = Border { rise: best -% left.rise, gap: max(top.gap, new_gap) -% left.rise }
  right = Border { rise: best -% top.rise, gap: max(left.gap, new_gap) -% top.rise }
  (bottom, right)
}

// Returns the best move into a cell's bottom right corner, given the move that leaves that corner.
// In a tie, a pair comes before a skip, and a skip before an extra word. Only the last heard word
// has another rule, which is in ending.stet.
pub inline fn best_move(is_match: Bool, top_gap: i8, left_gap: i8, following: Move) -> Move {
  // Two moves of one kind share a gap, which has been paid for twice.
  pair = Int(pair_score(is_match))
  skip = Int(top_gap) + if following == :skip { gap_cost } else { 0 }
  extra = Int(left_gap) + if following == :extra { gap_cost } else { 0 }
  if pair >= max(skip, extra) { :pair } else if skip >= extra { :skip } else { :extra }
}

pub inline fn pair_score(is_match: Bool) -> i8 {
  if is_match { match_score } else { misheard_score }
}
