// Finds the best alignment, and fills only the parts of the scoring table that it could cross.
//
// Pins cut the table into a chain of pieces, corner to corner, and the tiles outside those can't
// matter. It takes a draft to find pins, so the table is first cut at landmarks, which are guesses.
// Then the pieces between the draft's pins are filled afresh. With no pins at all, the whole table
// is one piece.
//
// Every best alignment has every pin, so cutting there can't change the score or a tie.
part aligner_proof

import parallel
import ./alignment { Alignment, Pair, Run, WordId }
import ./landmarks
import ./paths { Path, Point, Texts, end_of, gaps_cost, last_partner, origin, point }
import ./phrases { Phrases }
import ./pins { Evidence, Rule }
import ./scores
import ./walk { Tiling, has_earliest_end, has_top_score, min_threaded_cells }

// A draft that fills more than one cell in this many would likely be wasted.
const min_draft_saving = 8

// Trying a rule takes about as long as filling this many cells for each word.
const rule_cost = 200

// Small pieces are shared among the threads in this many batches.
const max_batches = 128

// The rows and columns from `start` up to `end`.
data Piece { start: Pair, end: Pair }

fn Piece.cells(self) -> i128 {
  i128(@end.book - @start.book) * i128(@end.heard - @start.heard)
}

// The table's rows and columns, and how to fill it.
data Table { book: [WordId], heard: [WordId], tiling: Tiling }

fn Table.whole(self) -> Piece {
  Piece { start: Pair { book: 0, heard: 0 }, end: Pair { book: @book.size, heard: @heard.size } }
}

pub fn align(book: [WordId], heard: [WordId], tiling: Tiling) -> Alignment {
  claim Texts { book, heard }.is_best_alignment(result)
  claim Texts { book, heard }.ends_earliest(result)

  problem = Table { book, heard, tiling }
  if problem.whole().cells() < min_threaded_cells { return problem.align_whole() }

  (guesses, phrases) = parallel.both_complete(
    () => landmarks.find(book, heard),
    () => Phrases.of(book, Rule.usual.phrase_size),
  )

  if min_draft_saving * problem.cells_between(guesses) > problem.whole().cells() {
    return problem.align_whole()
  }

  problem.align_near(guesses, phrases)
}

fn Table.align_whole(self) -> Alignment {
  claim @texts().is_best_alignment(result) and @texts().ends_earliest(result)

  found = walk.align_last(@book, @heard, @tiling)
  proof @is_best_around(Alignment { ..found, runs: [] }, found)
  proof @is_earliest_around(Alignment { ..found, runs: [] }, found)
  found
}

// The guesses can be any runs that are in order. `usual_phrases` are for the usual rule.
fn Table.align_near(self, guesses: [Run], take usual_phrases: Phrases) -> Alignment {
  proved require usual_phrases.are_of(@book, Rule.usual.phrase_size)
  claim @texts().is_best_alignment(result) and @texts().ends_earliest(result)

  draft = @complete(@fixed(guesses))
  var best_pins = @find_pins(draft, :usual, usual_phrases)
  for rule in [Rule.long, Rule.short] {
    // Whichever rule finds them, every best alignment has them.
    invariant pins.are_pins(best_pins, @book, @heard)

    cells = @cells_between(best_pins)
    if cells <= rule_cost * i128(@book.size + @heard.size) { break }
    found = @find_pins(draft, rule, Phrases.of(@book, rule.phrase_size))
    if @cells_between(found) < cells { best_pins = found }
  }

  pinned = @fixed(best_pins)
  found = @complete(pinned)
  proof @is_best_around(pinned, found)
  proof @is_earliest_around(pinned, found)
  found
}

fn Table.fixed(self, take runs: List<Run>) -> Alignment {
  Alignment { book_size: @book.size, heard_size: @heard.size, runs }
}

fn Table.find_pins(self, draft: Alignment, rule: Rule, take phrases: Phrases) -> List<Run> {
  proved require draft.end() == @whole().end and phrases.are_of(@book, rule.phrase_size)
  claim pins.are_pins(result, @book, @heard)

  pins.find(Evidence { draft, book: @book, heard: @heard, rule, phrases })
}

// Returns the piece before one of the runs, or after the last.
inline fn Table.piece(self, runs: [Run], index: Size) -> Piece {
  Piece {
    start: if index == 0 { @whole().start } else { runs[index - 1].end() },
    end: runs.get(index)?.start else @whole().end,
  }
}

fn Table.cells_between(self, runs: [Run]) -> i128 {
  var total: i128 = 0
  for index in 0..=runs.size { total += @piece(runs, index).cells() }
  total
}

// Returns these runs, with the best alignment of each piece before, between and after them.
fn Table.complete(self, fixed: Alignment) -> Alignment {
  proved require @texts().fit(fixed)
  claim @texts().fit(result)
    and @texts().score_of(result) == @best_before(fixed, fixed.runs.size + 1)
  claim @ends_early_after(fixed, result)

  // A piece that would hold up the rest gets a wavefront of all the threads.
  (runs, count) = (fixed.runs[..], fixed.runs.size)
  share = max(@cells_between(runs) / i128(@tiling.threads) / 4, min_threaded_cells)
  var large = Map<Size, Alignment>()
  for index in 0..count {
    invariant @has_filled(fixed, large)

    piece = @piece(runs, index)
    if piece.cells() >= share {
      large[index] = walk.align(@rows(piece), @columns(piece), @tiling)
    }
  }

  size = max(count.ceil_div(max_batches), 1)
  batches = parallel.filled_by(count.ceil_div(size), k => {
    @batch(fixed, k * size, min((k + 1) * size, count), large)
  })

  proof @batches_join(fixed, batches, size)
  var all = batches.flatten()
  last = @piece(runs, count)
  best = walk.align_last(@rows(last), @columns(last), @tiling)
  proof @piece_adds_up(all, origin(), last, best.runs)
  add_piece(edit all, last, best)
  @fixed(all)
}

// The same for the runs from `first` up to `end`, and the pieces before them.
fn Table.batch(
  self,
  fixed: Alignment,
  first: Size,
  end: Size,
  large: Map<Size, Alignment>,
) -> List<Run> {
  require first <= end <= fixed.runs.size
  proved require @texts().fit(fixed) and @has_filled(fixed, large)
  claim @is_batch(result, fixed, first, end)

  var batch = List<Run>()
  spec from = @corner(fixed, first)
  for index in first..end {
    invariant @is_batch(batch, fixed, first, index)

    piece = @piece(fixed.runs, index)
    spec before = batch
    if large.get(index) is some(best) {
      add_piece(edit batch, piece, best)
      proof @piece_adds_up(before, from, piece, best.runs)
    } else if piece.cells() > 0 {
      best = walk.align_alone(@rows(piece), @columns(piece), @tiling)
      add_piece(edit batch, piece, best)
      proof @piece_adds_up(before, from, piece, best.runs)
    } else {
      prove piece.start.book == piece.end.book or piece.start.heard == piece.end.heard
    }

    prove @texts().runs_score(batch, from) - gaps_cost(end_of(batch, from), point(piece.end))
      == @texts().runs_score(before, from) + @best_in(piece)
    proof @run_adds_up(batch, from, fixed.runs[index])
    add_run(edit batch, fixed.runs[index])
  }

  batch
}

fn Table.rows(self, piece: Piece) -> [WordId] { @book[piece.start.book..piece.end.book] }

fn Table.columns(self, piece: Piece) -> [WordId] { @heard[piece.start.heard..piece.end.heard] }

fn add_piece(edit runs: List<Run>, piece: Piece, best: Alignment) {
  claim runs == with_piece(old runs, piece, best.runs)

  for run in best.runs {
    (book, heard) = (piece.start.book + run.start.book, piece.start.heard + run.start.heard)
    add_run(edit runs, Run { start: Pair { book, heard }, size: run.size })
  }
}

fn add_run(edit runs: List<Run>, run: Run) {
  claim runs == with_run(old runs, run)

  if edit runs.last() is some(last) and last.end() == run.start {
    last.size += run.size
  } else {
    runs.push(run)
  }
}
