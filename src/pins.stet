// Shows that every best alignment has certain pairs, which are called pins. No best alignment
// crosses a tile that's above and to the right of a pin, or below and to the left of one.
//
// Take any alignment as a draft, and one of its pairs. An alignment without that pair takes a
// detour: it leaves the draft somewhere before, and next shares a pair with it somewhere after. If
// every such detour scores less than the draft does over the same words, the pair is a pin.
//
// A detour can only match a long phrase if the book has that phrase somewhere else. Otherwise its
// matches come in short streaks, with a misheard word or a gap after each. That puts a ceiling on
// what each heard word can earn in a detour, and a fair reading beats it nearly everywhere. So the
// test is a pass along the draft, adding up its lead over the ceiling, and a pass back.
//
// Scores are doubled here, to keep the ceilings whole. detours.stet proves the argument, and
// pins_proof.stet that the passes here add up what it asks for.
part pins_proof

import parallel
import ./alignment { Alignment, Pair, Run, WordId, gap_cost, match_score, misheard_score }
import ./detours { Trial }
import ./paths { Texts, streak }
import ./phrases { PhraseSize, Phrases }

const match_gain = 2 * match_score
const misheard_gain = 2 * misheard_score
const gap_loss = 2 * gap_cost

// A heard word's ceiling is a match's gain if the phrase that ends with it is elsewhere in the
// book, and otherwise `ceiling`. Long phrases suit repetitive prose, and short ones a poor
// transcript.
pub table Rule | phrase_size: PhraseSize | ceiling: Int {
  usual        | 4                       | 5
  long         | 6                       | 6
  short        | 3                       | 4
}

// A streak of matches beats its words' ceilings by at most this, before it makes a whole phrase.
fn Rule.head_start(self) -> Int { (@phrase_size - 1) * (match_gain - @ceiling) }

// Whatever ends a streak loses that again, so a whole detour has only one head start.
claim every rule: Rule {
  0 <= rule.ceiling <= match_gain
    and rule.head_start() <= rule.ceiling - misheard_gain
    and rule.head_start() <= gap_loss
}

// What the test reads. `phrases` are the book's, of the rule's size.
pub data Evidence {
  draft: read Alignment,
  book: [WordId],
  heard: [WordId],
  rule: Rule,
  phrases: read Phrases,
}

pub spec fn Evidence.is_sound(self) -> Bool {
  @draft.book_size == @book.size
    and @draft.heard_size == @heard.size
    and @phrases.are_of(@book, @rule.phrase_size)
}

// Every best alignment has every pair of these runs.
pub spec fn are_pins(runs: [Run], book: [WordId], heard: [WordId]) -> Bool {
  every run in runs { is_pinned(run, Texts { book, heard }) }
}

pub spec fn is_pinned(run: Run, texts: Texts) -> Bool {
  every word in run.start.heard..run.start.heard + run.size {
    texts.is_pin(run.start.book + word - run.start.heard, word)
  }
}

const usual_stretch_size = 64

// Returns the draft's pairs that were shown to be pins. A thread takes `stretch_size` runs at once.
pub fn find(evidence: Evidence, stretch_size: Size = usual_stretch_size) -> List<Run> {
  require stretch_size > 0
  proved require evidence.is_sound()
  claim are_pins(result, evidence.book, evidence.heard)

  // The empty run at the end counts too.
  count = evidence.draft.runs.size + 1
  stretches = parallel.filled_by(count.ceil_div(stretch_size), k => {
    measure(evidence, k * stretch_size, min((k + 1) * stretch_size, count))
  })

  surroundings = surround(stretches, proof_only(evidence))
  parallel.filled_by(stretches.size, k => stretches[k].pins(evidence, surroundings[k])).flatten()
}

// The draft's lead over the ceiling. A detour gains the most by leaving at a `peak` and coming back
// at a later `trough`. Both allow for the gap that it takes to leave or to come back, except where
// the draft has a gap itself.
data Tally { lead: Int = 0, peak: Int = -gap_loss, trough: Int = gap_loss }

// What a pair adds to the lead, and how far below its peak the lead was before that. A `shortfall`
// is cut off at `hopeless`, which no pair can make up for.
data Step { gain: i8, shortfall: i8 }

const hopeless = 4 * gap_loss

// The draft's runs from `first` up to `end`, and the gaps before them. Leads count from its start.
// It has a step for each heard word, and `losses` are for the gaps.
type Stretch { first: Size, end: Size, tally: Tally, steps: List<Step>, losses: List<Int> }

// The peak before a stretch and the trough after it, as leads that count from its start.
data Surroundings { earlier_peak: Int = 0, later_trough: Int = 0 }

fn surround(stretches: [Stretch], evidence: ProofOnly<Evidence>) -> List<Surroundings> {
  proved require evidence.is_measured_by(stretches)
  claim result.size == stretches.size
  claim every k, around in result {
    evidence.has_earlier_peak(stretches[k].first, around.earlier_peak)
      and evidence.has_later_trough(stretches[k], around.later_trough)
  }

  var all = List.filled(stretches.size, Surroundings {}), peak = -gap_loss, trough = gap_loss
  for k, stretch in stretches {
    invariant evidence.has_earlier_peak(if k == 0 { 0 } else { stretches[k - 1].end }, peak)
    invariant every i in 0..k {
      evidence.has_earlier_peak(stretches[i].first, all[i].earlier_peak)
    }

    all[k].earlier_peak = peak
    peak = max(peak, stretch.tally.peak) - stretch.tally.lead
  }

  for k, stretch in reverse stretches {
    invariant k == 0
      or evidence.has_later_trough(stretches[k - 1], stretches[k - 1].tally.lead + trough)

    all[k].later_trough = stretch.tally.lead + trough
    trough = min(all[k].later_trough, stretch.tally.trough)
  }

  all
}

// Goes along some runs, from the end of the one before them.
fn measure(evidence: Evidence, first: Size, end: Size) -> Stretch {
  require first < end <= evidence.draft.runs.size + 1
  proved require evidence.is_sound()
  claim result.first == first and result.end == end and evidence.has_measured(result)

  (draft, rule) = (evidence.draft, evidence.rule)
  start = draft.end_before(first).heard
  counts = evidence.phrases.counts(evidence.heard, start, draft.run(end - 1).end().heard)
  var steps = List.filled(counts.size, Step { gain: 0, shortfall: 0 })
  var tally = Tally {}, losses = List<Int>()
  for index in first..end {
    invariant steps.size == counts.size and losses.size == index - first
    invariant evidence.tallies(tally, first, index)
    invariant every k in first..index { losses[k - first] == evidence.loss(k) }
    invariant evidence.has_steps(steps, start, evidence.edge(index))

    (gap, run) = (draft.end_before(index), draft.run(index))
    extra = counts[gap.heard - start..run.start.heard - start]
    ceilings = extra.sum(count => if count > 0 { match_gain } else { rule.ceiling })
    loss = 2 * alignment.cost_of_gaps(gap, run.start) + ceilings
    proof evidence.crosses_gap(index)
    proof evidence.extra_ceilings(index, extra)
    if loss > 0 { tally.add_gaps(loss) }
    losses.push(loss)
    tally.add_pairs(evidence, index, start, counts, edit steps)
  }

  Stretch { first, end, tally, steps, losses }
}

fn Tally.add_gaps(edit self, loss: Int) {
  @peak = max(@peak, @lead)
  @lead -= loss
  @trough = min(@trough, @lead)
}

// Goes along one run. The counts and the steps begin at the heard word `start`.
simd fn Tally.add_pairs(
  edit self,
  evidence: Evidence,
  index: Size,
  start: Size,
  all_counts: [u8],
  edit all_steps: [Step],
) {
  spec trial = evidence.trial()
  spec from = evidence.draft.run(index).start.heard
  proved require evidence.is_sound() and index <= evidence.draft.runs.size and start <= from
  proved require every i, count in all_counts { count == evidence.count(start + i) }
  proved require tallies(trial, self, start, from + 1, trial.lead_at(from))
  proved require evidence.has_steps(all_steps, start, from)
  claim tallies(trial, self, start, evidence.edge(index + 1), evidence.lead_before(index + 1))
  claim evidence.has_steps(all_steps, start, evidence.edge(index + 1))

  (run, rule) = (evidence.draft.run(index), evidence.rule)
  book = evidence.book[run.start.book..][..run.size]
  heard = evidence.heard[run.start.heard..][..run.size]
  counts = all_counts[run.start.heard - start..][..run.size]
  edit steps = all_steps[run.start.heard - start..][..run.size]
  Tally { lead: first_lead, peak: first_peak, trough: first_trough } = self
  var lead = first_lead, peak = first_peak, trough = first_trough, last_slip = -1
  for i in 0..run.size {
    invariant -1 <= last_slip < i and i - 1 - last_slip == min(evidence.matches_in(run, i), i)
    invariant tallies(
      trial,
      Tally { lead, peak, trough },
      start,
      from + max(i, 1),
      if i == 0 { trial.lead_at(from) } else { trial.lead(from + i) },
    )
    invariant every k in 0..i { evidence.is_step(steps[k], start, from + k) }

    is_match = book[i] == heard[i]
    last_slip = if is_match { last_slip } else { i }

    // A detour can't use the copy of the phrase that the draft does.
    is_elsewhere = Int(counts[i]) > Int(i - last_slip >= rule.phrase_size)
    earned = if is_match { match_gain } else { misheard_gain }
    gain = earned - if is_elsewhere { match_gain } else { rule.ceiling }
    proof evidence.crosses_pair(index, i)
    prove gain == trial.lead(from + i + 1) - trial.lead_at(from + i)
    steps[i] = Step { gain: i8(gain), shortfall: i8(min(peak - lead, hopeless)) }
    lead += gain
    (peak, trough) = (max(peak, lead - gap_loss), min(trough, lead + gap_loss))
  }

  self = Tally { lead, peak, trough }
}

// Goes back along the runs, and keeps the pairs that even the best detour around them loses by.
fn Stretch.pins(self, evidence: Evidence, around: Surroundings) -> List<Run> {
  proved require evidence.is_sound() and evidence.has_measured(self)
  proved require evidence.has_earlier_peak(@first, around.earlier_peak)
  proved require evidence.has_later_trough(self, around.later_trough)
  claim are_pins(result, evidence.book, evidence.heard)

  (start, head_start) = (evidence.draft.end_before(@first).heard, evidence.rule.head_start())
  spec (trial, base) = (evidence.trial(), evidence.lead_before(@first))
  spec last = evidence.heard.size + 1
  proof evidence.is_fair()
  var pins = List<Run>(), lead = @tally.lead, trough = around.later_trough
  for index in reverse @first..@end {
    invariant base + lead == evidence.lead_before(index)
    invariant trial.has_trough(evidence.edge(index), last, base + min(trough, lead + gap_loss))
    invariant are_pins(pins, evidence.book, evidence.heard)

    run = evidence.draft.run(index)
    spec from = run.start.heard
    proof evidence.crosses_gap(index)
    proof evidence.edges_rise(@first, index)

    // The pairs from the current one up to `end` are all pins.
    var end = run.size
    for i, step in reverse @steps[run.start.heard - start..][..run.size] {
      invariant base + lead == if i == 0 { trial.lead_at(from) } else { trial.lead(from + i) }
      invariant trial.has_trough(from + max(i, 1), last, base + min(trough, lead + gap_loss))
      invariant are_pins(pins, evidence.book, evidence.heard)
      invariant i <= end <= run.size and every word in from + i..from + end {
        trial.texts.is_pin(run.start.book + word - from, word)
      }

      proof evidence.crosses_pair(index, i)
      proof evidence.edges_rise(index + 1, @end)
      prove evidence.is_step(step, start, from + i)
      trough = min(trough, lead + gap_loss)
      lead -= step.gain
      peak = max(lead + step.shortfall, around.earlier_peak)
      if trough - peak > head_start {
        proof trial.shows_pin(run.start.book + i, from + i, base + peak, base + trough)
        continue
      }

      if i + 1 < end {
        pins.push(Run { start: run.start.plus(i + 1), size: end - i - 1 })
      }

      end = i
    }

    if end > 0 { pins.push(Run { start: run.start, size: end }) }
    loss = @losses[index - @first]
    if loss > 0 { trough = min(trough, lead) }
    lead += loss
  }

  pins.reverse()
  pins
}
