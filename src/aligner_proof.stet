// Proves that the best alignments of the pieces between pins make up a best alignment.
part of aligner

spec fn Table.texts(self) -> Texts { Texts { book: @book, heard: @heard } }

spec fn Table.words_in(self, piece: Piece) -> Texts {
  Texts {
    book: part_of(@book, piece.start.book, piece.end.book),
    heard: part_of(@heard, piece.start.heard, piece.end.heard),
  }
}

spec fn part_of(words: [WordId], first: Int, end: Int) -> [WordId] {
  if 0 <= first <= end <= words.size { words[first..end] } else { [] }
}

spec fn Table.best_in(self, piece: Piece) -> Int {
  words = @words_in(piece)
  scores.best(words, words.book.size, words.heard.size)
}

spec fn piece_before(fixed: Alignment, index: Size) -> Piece {
  require index <= fixed.runs.size

  Piece { start: fixed.end_before(index), end: fixed.run(index).start }
}

// Where the piece before a run starts. After the last piece, it's the table's end.
spec fn Table.corner(self, fixed: Alignment, index: Size) -> Point {
  point(if index <= fixed.runs.size { fixed.end_before(index) } else { fixed.end() })
}

// The score of so many fixed runs, with the best of each piece before them.
spec fn Table.best_before(self, fixed: Alignment, count: Size) -> Int {
  if count == 0 or count > fixed.runs.size + 1 { return 0 }
  run = fixed.run(count - 1)
  @best_before(fixed, count - 1)
    + @best_in(piece_before(fixed, count - 1))
    + @texts().pairs_score(run.start, run.size)
}

spec fn Table.has_filled(self, fixed: Alignment, pieces: Map<Size, Alignment>) -> Bool {
  every index, best in pieces {
    index <= fixed.runs.size and has_top_score(best, @words_in(piece_before(fixed, index)))
  }
}

spec fn Table.is_batch(self, runs: [Run], fixed: Alignment, first: Size, end: Size) -> Bool {
  from = @corner(fixed, first)
  end_of(runs, from) == @corner(fixed, end)
    and @texts().runs_score(runs, from) == @best_before(fixed, end) - @best_before(fixed, first)
}

spec fn with_run(runs: [Run], run: Run) -> [Run] {
  if runs.last() is some(last)
      and end_of(runs, origin()) == point(run.start)
      and Size.of(last.size + run.size) is some(size) {
    runs[..runs.size - 1] + [Run { start: last.start, size }]
  } else {
    runs + [run]
  }
}

spec fn with_piece(runs: [Run], piece: Piece, more: [Run]) -> [Run] {
  last = more.last() else return runs
  book = Size.of(piece.start.book + last.start.book) else 0
  heard = Size.of(piece.start.heard + last.start.heard) else 0
  with_run(with_piece(runs, piece, more[..more.size - 1]), Run {
    start: Pair { book, heard },
    size: last.size,
  })
}

proof fn Table.run_adds_up(self, runs: [Run], from: Point, run: Run) {
  texts = @texts()
  claim end_of(with_run(runs, run), from) == end_of([run], from)
  claim texts.runs_score(with_run(runs, run), from)
    == texts.runs_score(runs, from)
      - gaps_cost(end_of(runs, from), point(run.start))
      + texts.pairs_score(run.start, run.size)

  if runs.last() is some(last) and end_of(runs, origin()) == point(run.start) {
    prove every count in 0..run.size + 1 {
      texts.pairs_score(last.start, last.size + count)
        == texts.pairs_score(last.start, last.size) + texts.pairs_score(run.start, count)
    }
  }
}

proof fn Table.piece_adds_up(self, runs: [Run], from: Point, piece: Piece, more: [Run]) {
  (texts, words, all) = (@texts(), @words_in(piece), with_piece(runs, piece, more))

  require end_of(runs, from) == point(piece.start)
  require piece.start.book <= piece.end.book <= @book.size
  require piece.start.heard <= piece.end.heard <= @heard.size
  require every run in more {
    run.start.book + run.size <= words.book.size and run.start.heard + run.size <= words.heard.size
  }

  claim end_of(all, from).book == piece.start.book + end_of(more, origin()).book
  claim end_of(all, from).heard == piece.start.heard + end_of(more, origin()).heard
  claim texts.runs_score(all, from)
    == texts.runs_score(runs, from) + words.runs_score(more, origin())

  decreases more.size

  if more.last() is some(last) {
    earlier = more[..more.size - 1]
    start = Pair {
      book: piece.start.book + last.start.book,
      heard: piece.start.heard + last.start.heard,
    }

    @piece_adds_up(runs, from, piece, earlier)
    @run_adds_up(with_piece(runs, piece, earlier), from, Run { start, size: last.size })
    prove every count in 0..last.size + 1 {
      texts.pairs_score(start, count) == words.pairs_score(last.start, count)
    }
  }
}

proof fn runs_join(texts: Texts, runs: [Run], more: [Run], from: Point) {
  claim texts.runs_score(runs + more, from)
    == texts.runs_score(runs, from) + texts.runs_score(more, end_of(runs, from))
  claim end_of(runs + more, from) == end_of(more, end_of(runs, from))
  decreases more.size

  if more.size > 0 { runs_join(texts, runs, more[..more.size - 1], from) }
}

proof fn Table.batches_join(self, fixed: Alignment, batches: [List<Run>], size: Size) {
  count = fixed.runs.size

  require size > 0, (batches.size - 1) * size < count
  require every k, batch in batches {
    k * size < count and @is_batch(batch, fixed, k * size, min((k + 1) * size, count))
  }

  claim @is_batch(batches.flat_map(batch => batch), fixed, 0, min(batches.size * size, count))

  decreases batches.size

  if batches.last() is some(last) {
    earlier = batches[..batches.size - 1]
    @batches_join(fixed, earlier, size)
    runs_join(@texts(), earlier.flat_map(batch => batch), last, origin())
  }
}

// A best path has every pin, and can do no better between them than each piece's table says.
proof fn Table.best_path_is_capped(self, pinned: Alignment, path: Path, count: Size) {
  require @texts().fit(pinned), pins.are_pins(pinned.runs, @book, @heard), @texts().is_best(path)
  require count <= pinned.runs.size + 1

  corner = @corner(pinned, count)
  claim if count <= pinned.runs.size {
    path.has(corner.book - 1, corner.heard - 1)
      and @texts().score_before(path, corner.heard) <= @best_before(pinned, count)
  } else {
    @texts().score(path) <= @best_before(pinned, count)
  }

  decreases count

  if count > 0 {
    (piece, run) = (piece_before(pinned, count - 1), pinned.run(count - 1))
    @best_path_is_capped(pinned, path, count - 1)

    scores.nothing_beats_best(path, @texts(), @words_in(piece), piece.start.book, piece.start.heard)
    if run.size > 0 { @texts().crosses_run(path, run.start, run.size) }
  }
}

// So no path at all scores more than the pins and the pieces do.
proof fn Table.path_is_capped(self, pinned: Alignment, path: Path) {
  (texts, cap) = (@texts(), @best_before(pinned, pinned.runs.size + 1))

  require texts.fit(pinned), pins.are_pins(pinned.runs, @book, @heard), texts.allow(path)

  claim texts.score(path) <= cap

  prove every best: Path {
    if texts.is_best(best) { texts.score(best) <= cap }
  } by {
    @best_path_is_capped(pinned, best, pinned.runs.size + 1)
  }

  texts.some_path_is_best(path, cap)
}

proof fn Table.is_best_around(self, pinned: Alignment, found: Alignment) {
  texts = @texts()

  require texts.fit(pinned), pins.are_pins(pinned.runs, @book, @heard)
  require texts.fit(found), texts.score_of(found) == @best_before(pinned, pinned.runs.size + 1)

  claim texts.is_best_alignment(found)

  prove every other: Alignment {
    if texts.fit(other) { texts.score_of(other) <= texts.score_of(found) }
  } by {
    texts.allow_every_alignment(other)
    texts.scores_agree(other)
    @path_is_capped(pinned, paths.path_of(other))
  }
}

// The last heard word is in the last fixed run, or else it's as early as the last piece allows.
spec fn Table.ends_early_after(self, fixed: Alignment, found: Alignment) -> Bool {
  piece = piece_before(fixed, fixed.runs.size)
  words = @words_in(piece)
  if words.heard.size == 0 { return last_partner(found) == last_partner(fixed) }
  every row in 0..words.book.size {
    if scores.best_ending_at(words, row) >= @best_in(piece) {
      last_partner(found) is some(own) and own <= piece.start.book + row
    }
  }
}

proof fn Table.is_earliest_around(self, pinned: Alignment, found: Alignment) {
  (texts, count) = (@texts(), pinned.runs.size)

  require texts.fit(pinned), pins.are_pins(pinned.runs, @book, @heard)
  require texts.fit(found), texts.score_of(found) == @best_before(pinned, count + 1)
  require @ends_early_after(pinned, found)

  claim texts.ends_earliest(found)

  prove every other: Alignment {
    if texts.is_best_alignment(other) and last_partner(other) is some(word) {
      last_partner(found) is some(own) and own <= word
    }
  } by {
    (path, piece) = (paths.path_of(other), piece_before(pinned, count))
    texts.allow_every_alignment(other)
    texts.scores_agree(other)
    paths.path_follows_run(other, other.runs.size - 1)
    prove every rival: Path {
      if texts.allow(rival) { texts.score(rival) <= texts.score(path) }
    } by {
      @path_is_capped(pinned, rival)
    }

    @best_path_is_capped(pinned, path, count)
    if piece.start.heard < @heard.size {
      scores.nothing_beats_ending(
        path,
        texts,
        @words_in(piece),
        path.at(@heard.size) - 1 - piece.start.book,
      )
    }
  }
}
