// Says what the numbers in pins.stet stand for, in the terms of detours.stet.
part of pins

spec fn Evidence.count(self, word: Int) -> Int { @phrases.count(@heard, word) }

// The matches in a row that end with one of a run's first `pairs` pairs.
spec fn Evidence.matches_in(self, run: Run, pairs: Int) -> Int {
  streak(@book, run.start.book + pairs, @heard, run.start.heard + pairs)
}

// One run of the draft matches the whole phrase that ends with this heard word.
spec fn Evidence.uses_phrase(self, word: Int) -> Bool {
  run = paths.run_at(@draft.runs, word)
  pairs = word + 1 - run.start.heard
  pairs <= run.size and min(@matches_in(run, pairs), pairs) >= @rule.phrase_size
}

spec fn Evidence.ceiling(self, word: Int) -> Int {
  if @count(word) > Int(@uses_phrase(word)) { match_gain } else { @rule.ceiling }
}

spec fn Evidence.ceilings(self) -> List<Int> {
  opaque

  claim result.size == @heard.size and every word, ceiling in result { ceiling == @ceiling(word) }

  range_list(0, @heard.size).map(word => @ceiling(word))
}

spec fn Evidence.trial(self) -> Trial {
  Trial {
    texts: Texts { book: @book, heard: @heard },
    draft: paths.path_of(@draft),
    ceilings: @ceilings(),
    phrase_size: @rule.phrase_size,
    low_ceiling: @rule.ceiling,
  }
}

// No detour can beat the ceilings by more than a head start.
proof fn Evidence.is_fair(self) {
  require @is_sound()
  claim @trial().is_fair() and @trial().head_start() == @rule.head_start()

  trial = @trial()
  trial.texts.allow_every_alignment(@draft)
  prove every word in 0..@heard.size {
    every book_word in 0..@book.size { trial.allows_for(book_word, word) }
  } by {
    @allows_for(book_word, word)
  }
}

proof fn Evidence.allows_for(self, book_word: Int, word: Int) {
  require @is_sound(), 0 <= word < @heard.size
  claim @trial().allows_for(book_word, word)

  if streak(@book, book_word + 1, @heard, word + 1) >= @rule.phrase_size {
    run = paths.run_at(@draft.runs, word)
    own = if @uses_phrase(word) { run.start.book + word - run.start.heard } else { book_word }
    @phrases.never_too_low(@book, @rule.phrase_size, book_word, own, @heard, word)
    paths.path_follows_run(@draft, paths.run_after(@draft, word, @draft.runs.size))
  }
}

// The first heard word of the gap before a run. Past the empty run, it's past every word.
spec fn Evidence.edge(self, index: Int) -> Int {
  if index <= 0 {
    0
  } else if index <= @draft.runs.size {
    @draft.runs[index - 1].start.heard + @draft.runs[index - 1].size
  } else {
    @heard.size + 1
  }
}

proof fn Evidence.edges_rise(self, index: Int, later: Int) {
  require @is_sound(), index <= later
  claim 0 <= @edge(index) <= @edge(later)
}

// The lead there.
spec fn Evidence.lead_before(self, index: Int) -> Int {
  if index <= @draft.runs.size {
    @trial().lead(@edge(index))
  } else {
    @trial().lead_at(@heard.size)
  }
}

// What the gap before a run takes off the lead.
spec fn Evidence.loss(self, index: Int) -> Int {
  @lead_before(index) - @trial().lead_at(@draft.runs.get(index)?.start.heard else @heard.size)
}

// The tally counts from the heard word `start`, knows of every way off and back before `end`, and
// has got to `lead`.
spec fn tallies(trial: Trial, tally: Tally, start: Int, end: Int, lead: Int) -> Bool {
  base = trial.lead(start)
  base + tally.lead == lead
    and tally.peak >= tally.lead - gap_loss
    and tally.trough <= tally.lead + gap_loss
    and trial.has_peak(start, end, base + tally.peak)
    and trial.has_trough(start, end, base + tally.trough)
}

spec fn Evidence.tallies(self, tally: Tally, first: Int, end: Int) -> Bool {
  tallies(@trial(), tally, @edge(first), @edge(end), @lead_before(end))
}

spec fn Evidence.is_step(self, step: Step, start: Int, word: Int) -> Bool {
  trial = @trial()
  step.gain == trial.lead(word + 1) - trial.lead_at(word)
    and step.gain <= match_gain
    and (step.shortfall == hopeless
      or trial.has_peak(start, word + 1, trial.lead_at(word) + step.shortfall))
}

// The steps are right for the paired heard words from `start` up to `end`.
spec fn Evidence.has_steps(self, steps: [Step], start: Int, end: Int) -> Bool {
  every i, step in steps {
    if start + i < min(end, @heard.size) and @trial().draft.is_paired(start + i) {
      @is_step(step, start, start + i)
    }
  }
}

spec fn Evidence.has_measured(self, stretch: Stretch) -> Bool {
  (first, end) = (stretch.first, stretch.end)
  first < end <= @draft.runs.size + 1
    and @tallies(stretch.tally, first, end)
    and @has_steps(stretch.steps, @edge(first), @edge(end))
    and stretch.losses.size == end - first
    and every k in first..end { stretch.losses[k - first] == @loss(k) }
}

spec fn Evidence.is_measured_by(self, stretches: [Stretch]) -> Bool {
  stretches.size > 0
    and stretches[0].first == 0
    and stretches[stretches.size - 1].end == @draft.runs.size + 1
    and (every k in 1..stretches.size { stretches[k - 1].end == stretches[k].first })
    and every stretch in stretches { @has_measured(stretch) }
}

spec fn Evidence.has_earlier_peak(self, index: Int, peak: Int) -> Bool {
  @trial().has_peak(0, @edge(index), @lead_before(index) + peak)
}

spec fn Evidence.has_later_trough(self, stretch: Stretch, trough: Int) -> Bool {
  @trial().has_trough(@edge(stretch.end), @heard.size + 1, @lead_before(stretch.first) + trough)
}

// Only a gap that costs nothing takes a toll, and no detour starts or ends inside one.
proof fn Evidence.crosses_gap(self, index: Size) {
  require @is_sound(), index <= @draft.runs.size

  (trial, first, end) = (@trial(), @edge(index), @draft.run(index).start.heard)
  claim first <= end and @loss(index) >= 0
  claim trial.toll(first) == trial.toll(end) == if @loss(index) == 0 { gap_loss } else { 0 }
  claim if @loss(index) == 0 { first == end }
  claim every word in first..end { not trial.draft.is_paired(word) }
  claim every word in first + 1..end + 1 { not trial.draft.is_paired(word - 1) }
  claim @loss(index)
    == 2 * alignment.cost_of_gaps(@draft.end_before(index), @draft.run(index).start)
      + trial.ceilings_before(end)
      - trial.ceilings_before(first)

  paths.path_follows_run(@draft, index)
  prove every word in first..end + 1 {
    trial.texts.score_before(trial.draft, word)
      == trial.texts.score_before(trial.draft, first) - 5 * Int(first < word)
  }

  prove every word in first..end + 1 { trial.ceilings_before(word) >= trial.ceilings_before(first) }
}

proof fn Evidence.extra_ceilings(self, index: Size, counts: [u8]) {
  require @is_sound(), index <= @draft.runs.size
  require @edge(index) + counts.size <= @draft.run(index).start.heard
  require every i, count in counts { count == @count(@edge(index) + i) }
  claim counts.sum(count => if count > 0 { match_gain } else { @rule.ceiling })
    == @trial().ceilings_before(@edge(index) + counts.size) - @trial().ceilings_before(@edge(index))
  decreases counts.size

  if counts.size > 0 {
    @extra_ceilings(index, counts[..counts.size - 1])
    paths.path_follows_run(@draft, index)
  }
}

proof fn Evidence.crosses_pair(self, index: Size, pair: Size) {
  require @is_sound(), index <= @draft.runs.size, pair < @draft.run(index).size

  (trial, run) = (@trial(), @draft.run(index))
  (book_word, word) = (run.start.book + pair, run.start.heard + pair)
  claim trial.draft.has(book_word, word) and paths.run_at(@draft.runs, word) == run
  claim if pair > 0 {
    trial.toll(word) == gap_loss and trial.lead_at(word) == trial.lead(word)
  }

  claim trial.lead(word + 1) - trial.lead_at(word)
    == (if @book[book_word] == @heard[word] { match_gain } else { misheard_gain }) - @ceiling(word)

  paths.path_follows_run(@draft, index)
}
