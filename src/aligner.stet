// Finds the best alignment, and fills only the parts of the scoring table that it could cross.
//
// Pins cut the table into a chain of pieces, corner to corner, and the tiles outside those can't
// matter. It takes a draft to find pins, so the table is first cut at landmarks, which are guesses.
// Then the pieces between the draft's pins are filled afresh. With no pins at all, the whole table
// is one piece.
//
// Every best alignment has every pin, so cutting there can't change the score or a tie.
import parallel
import ./alignment { Alignment, Pair, Run, WordId }
import ./landmarks
import ./phrases { Phrases }
import ./pins { Evidence, Rule }
import ./walk { Tiling, min_threaded_cells }

// A draft that fills more than one cell in this many would likely be wasted.
const min_draft_saving = 8

// Trying a rule takes about as long as filling this many cells for each word.
const rule_cost = 200

// Small pieces are shared among the threads in this many batches.
const max_batches = 128

// The rows and columns from `start` up to `end`.
data Piece { start: Pair, end: Pair }

fn Piece.cells(self) -> i128 {
  i128(@end.book - @start.book) * i128(@end.heard - @start.heard)
}

// The table's rows and columns, and how to fill it.
data Table { book: [WordId], heard: [WordId], tiling: Tiling }

fn Table.whole(self) -> Piece {
  Piece { start: Pair { book: 0, heard: 0 }, end: Pair { book: @book.size, heard: @heard.size } }
}

pub fn align(book: [WordId], heard: [WordId], tiling: Tiling) -> Alignment {
  claim result.book_size == book.size and result.heard_size == heard.size

  problem = Table { book, heard, tiling }
  if problem.whole().cells() < min_threaded_cells { return walk.align(book, heard, tiling) }

  (guesses, phrases) = parallel.both_complete(
    () => landmarks.find(book, heard),
    () => Phrases.of(book, Rule.usual.phrase_size),
  )

  if min_draft_saving * problem.cells_between(guesses) > problem.whole().cells() {
    return walk.align(book, heard, tiling)
  }

  problem.align_near(guesses, phrases)
}

// The guesses can be any runs that are in order. `usual_phrases` are for the usual rule.
fn Table.align_near(self, guesses: [Run], take usual_phrases: Phrases) -> Alignment {
  proved require usual_phrases.are_of(@book, Rule.usual.phrase_size)

  draft = @complete(guesses)
  var best_pins = @find_pins(draft, :usual, usual_phrases)
  for rule in [Rule.long, Rule.short] {
    invariant pins.are_pins(best_pins, @book, @heard)

    cells = @cells_between(best_pins)
    if cells <= rule_cost * i128(@book.size + @heard.size) { break }
    found = @find_pins(draft, rule, Phrases.of(@book, rule.phrase_size))
    if @cells_between(found) < cells { best_pins = found }
  }

  @complete_pins(best_pins)
}

// The answer is only ever made around runs that every best alignment has.
fn Table.complete_pins(self, runs: [Run]) -> Alignment {
  proved require pins.are_pins(runs, @book, @heard)

  @complete(runs)
}

fn Table.find_pins(self, draft: Alignment, rule: Rule, take phrases: Phrases) -> List<Run> {
  proved require draft.end() == @whole().end and phrases.are_of(@book, rule.phrase_size)
  claim pins.are_pins(result, @book, @heard)

  pins.find(Evidence { draft, book: @book, heard: @heard, rule, phrases })
}

// Returns the piece before one of the runs, or after the last.
inline fn Table.piece(self, runs: [Run], index: Size) -> Piece {
  Piece {
    start: if index == 0 { @whole().start } else { runs[index - 1].end() },
    end: runs.get(index)?.start else @whole().end,
  }
}

fn Table.cells_between(self, runs: [Run]) -> i128 {
  var total: i128 = 0
  for index in 0..=runs.size { total += @piece(runs, index).cells() }
  total
}

// Returns these runs, with the best alignment of each piece before, between and after them.
fn Table.complete(self, runs: [Run]) -> Alignment {
  // A piece that would hold up the rest gets a wavefront of all the threads.
  share = max(@cells_between(runs) / i128(@tiling.threads) / 4, min_threaded_cells)
  var large = Map<Size, Alignment>()
  for index in 0..=runs.size {
    piece = @piece(runs, index)
    if piece.cells() >= share {
      large[index] = walk.align(@rows(piece), @columns(piece), @tiling)
    }
  }

  size = (runs.size + 1).ceil_div(max_batches)
  batches = parallel.filled_by((runs.size + 1).ceil_div(size), k => {
    var batch = List<Run>()
    for index in k * size..min((k + 1) * size, runs.size + 1) {
      piece = @piece(runs, index)
      if piece.cells() >= share {
        add_piece(edit batch, piece, large.get(index) else panic("it was filled above"))
      } else if piece.cells() > 0 {
        add_piece(edit batch, piece, walk.align_alone(@rows(piece), @columns(piece), @tiling))
      }

      if runs.get(index) is some(run) { add_run(edit batch, run) }
    }

    batch
  })

  Alignment { book_size: @book.size, heard_size: @heard.size, runs: batches.flatten() }
}

fn Table.rows(self, piece: Piece) -> [WordId] { @book[piece.start.book..piece.end.book] }

fn Table.columns(self, piece: Piece) -> [WordId] { @heard[piece.start.heard..piece.end.heard] }

fn add_piece(edit runs: List<Run>, piece: Piece, best: Alignment) {
  for run in best.runs {
    (book, heard) = (piece.start.book + run.start.book, piece.start.heard + run.start.heard)
    add_run(edit runs, Run { start: Pair { book, heard }, size: run.size })
  }
}

fn add_run(edit runs: List<Run>, run: Run) {
  if edit runs.last() is some(last) and last.end() == run.start {
    last.size += run.size
  } else {
    runs.push(run)
  }
}
