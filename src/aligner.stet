// Finds the best alignment, and fills only the parts of the scoring table that it could cross.
//
// Pins cut the table into a chain of pieces, corner to corner, and the tiles outside those can't
// matter. It takes a draft to find pins, so the table is first cut at landmarks, which are guesses.
// Most of them turn out to be pins. Where some don't, their pieces are joined and filled again.
// With no pins at all, the whole table is one piece.
//
// Every best alignment has every pin, so cutting there can't change the score or a tie.
import parallel
import ./alignment { Alignment, Pair, Run, WordId }
import ./landmarks
import ./phrases { Phrases }
import ./pins { Evidence, Rule }
import ./walk { Tiling, min_threaded_cells }

// Most landmarks are then less than a smallest tile apart.
const landmark_spacing = 32

// A draft that fills more than one cell in this many would likely be wasted.
const min_draft_saving = 8

// Trying a rule takes about as long as filling this many cells for each word.
const rule_cost = 200

// Small pieces are shared among the threads in this many batches.
const max_batches = 128

// The rows and columns from `start` up to `end`.
data Piece { start: Pair, end: Pair }

fn Piece.cells(self) -> i128 {
  i128(@end.book - @start.book) * i128(@end.heard - @start.heard)
}

fn total_cells(pieces: [Piece]) -> i128 {
  var total: i128 = 0
  for piece in pieces { total += piece.cells() }
  total
}

// The table's rows and columns, and how to fill it.
data Table { book: [WordId], heard: [WordId], tiling: Tiling }

fn Table.whole(self) -> Piece {
  Piece { start: Pair { book: 0, heard: 0 }, end: Pair { book: @book.size, heard: @heard.size } }
}

pub fn align(book: [WordId], heard: [WordId], tiling: Tiling) -> Alignment {
  problem = Table { book, heard, tiling }
  if problem.whole().cells() < min_threaded_cells { return walk.align(book, heard, tiling) }

  (guesses, phrases) = parallel.both_complete(
    () => landmarks.find(book, heard, landmark_spacing),
    () => Phrases.of(book, Rule.usual.phrase_size),
  )

  if min_draft_saving * total_cells(problem.cut(guesses)) > problem.whole().cells() {
    return walk.align(book, heard, tiling)
  }

  problem.align_near(guesses, phrases)
}

// The guesses can be any pairs that rise in both texts. `usual_phrases` are for the usual rule.
fn Table.align_near(self, guesses: [Pair], take usual_phrases: Phrases) -> Alignment {
  runs = guesses.map(start => Run { start, size: 1 })
  pieces = @cut(guesses)
  draft = @refill(Alignment { book_size: @book.size, heard_size: @heard.size, runs }, pieces)

  var is_pin = @find_pins(draft, guesses, :usual, usual_phrases)
  var joined = join_doubtful(pieces, is_pin)
  for rule in [Rule.long, Rule.short] {
    if total_cells(joined) <= rule_cost * i128(@book.size + @heard.size) { break }
    phrases = Phrases.of(@book, rule.phrase_size)
    for i, is_found in @find_pins(draft, guesses, rule, phrases) { is_pin[i] |= is_found }
    joined = join_doubtful(pieces, is_pin)
  }

  @refill(draft, joined)
}

fn Table.find_pins(
  self,
  draft: Alignment,
  guesses: [Pair],
  rule: Rule,
  take phrases: Phrases,
) -> List<Bool> {
  pins.find(draft, guesses, Evidence { book: @book, heard: @heard, rule, phrases })
}

// Returns the pieces before, between and after some pairs.
fn Table.cut(self, pairs: [Pair]) -> List<Piece> {
  whole = @whole()
  List.filled_by(pairs.size + 1, i => Piece {
    start: if i == 0 { whole.start } else { pairs[i - 1].plus(1) },
    end: if i == pairs.size { whole.end } else { pairs[i] },
  })
}

// Joins the pieces on either side of each cut that isn't at a pin, and leaves out the others.
fn join_doubtful(pieces: [Piece], is_pin: [Bool]) -> List<Piece> {
  require pieces.size == is_pin.size + 1

  var joined = List<Piece>()
  for i, is_sure in is_pin {
    if is_sure { continue }
    if i == 0 or is_pin[i - 1] { joined.push(pieces[i]) }
    joined[joined.size - 1].end = pieces[i + 1].end
  }

  joined
}

// Returns the draft, with its part in each of the pieces replaced by that piece's best alignment.
fn Table.refill(self, take draft: Alignment, pieces: [Piece]) -> Alignment {
  // A piece that would hold up the rest gets a wavefront of all the threads.
  share = max(total_cells(pieces) / i128(@tiling.threads) / 4, min_threaded_cells)
  large = pieces.filter(piece => piece.cells() >= share)
  var refilled = draft
  if not large.is_empty() {
    refilled = refilled.with_runs(@splice(refilled, large, 0, @book.size, (book, heard) => {
      walk.align(book, heard, @tiling)
    }))
  }

  small = pieces.filter(piece => piece.cells() < share)
  if small.is_empty() { return refilled }
  size = small.size.ceil_div(max_batches)
  batches = parallel.filled_by(small.size.ceil_div(size), k => {
    start = if k == 0 { 0 } else { small[k * size].start.book }
    end = small.get((k + 1) * size)?.start.book else @book.size
    @splice(refilled, small.chunk_up_to(k, size), start, end, (book, heard) => {
      walk.align_alone(book, heard, @tiling)
    })
  })

  refilled.with_runs(batches.flatten())
}

// Does that for the book words from `start` up to `end`, and returns their runs.
fn Table.splice(
  self,
  draft: Alignment,
  pieces: [Piece],
  start: Size,
  end: Size,
  align_piece: fn([WordId], [WordId]) -> Alignment,
) -> List<Run> {
  var runs = List<Run>(), rest = draft.runs_from(start), at = start
  for piece in pieces {
    rest = copy_runs(rest, at, piece.start.book, edit runs)
    best = align_piece(
      @book[piece.start.book..piece.end.book],
      @heard[piece.start.heard..piece.end.heard],
    )

    for run in best.runs {
      (book, heard) = (piece.start.book + run.start.book, piece.start.heard + run.start.heard)
      add_run(edit runs, Run { start: Pair { book, heard }, size: run.size })
    }

    at = piece.end.book
  }

  _ = copy_runs(rest, at, end, edit runs)
  runs
}

// Copies the pairs of the book words from `start` up to `end`. Returns the runs that go on past it.
fn copy_runs(runs: [Run], start: Size, end: Size, edit to: List<Run>) -> [Run] {
  for i, run in runs {
    (first, last) = (max(run.start.book, start), min(run.end().book, end))
    if first < last {
      add_run(edit to, Run { start: run.start.plus(first - run.start.book), size: last - first })
    }

    if run.end().book > end { return runs[i..] }
  }

  runs[runs.size..]
}

fn add_run(edit runs: List<Run>, run: Run) {
  if edit runs.last() is some(last) and last.end() == run.start {
    last.size += run.size
  } else {
    runs.push(run)
  }
}
