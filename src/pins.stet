// Shows that every best alignment has certain pairs, which are called pins. No best alignment
// crosses a tile that's above and to the right of a pin, or below and to the left of one.
//
// Take any alignment as a draft, and one of its pairs. An alignment without that pair takes a
// detour: it leaves the draft somewhere before, and next shares a pair with it somewhere after. If
// every such detour scores less than the draft does over the same words, the pair is a pin.
//
// A detour can only match a long phrase if the book has that phrase somewhere else. Otherwise its
// matches come in short streaks, with a misheard word or a gap after each. That puts a ceiling on
// what each heard word can earn in a detour, and a fair reading beats it nearly everywhere. So the
// test is a pass along the draft, adding up its lead over the ceiling, and a pass back.
//
// Scores are doubled here, to keep the ceilings whole.
import parallel
import ./alignment { Alignment, Pair, Run, WordId, gap_cost, match_score, misheard_score }
import ./phrases { PhraseSize, Phrases }

const match_gain = 2 * match_score
const misheard_gain = 2 * misheard_score
const gap_loss = 2 * gap_cost

// A heard word's ceiling is a match's gain if the phrase that ends with it is elsewhere in the
// book, and otherwise `ceiling`. Long phrases suit repetitive prose, and short ones a poor
// transcript.
pub table Rule | phrase_size: PhraseSize | ceiling: Int {
  usual        | 4                       | 5
  long         | 6                       | 6
  short        | 3                       | 4
}

// A streak of matches beats its words' ceilings by at most this, before it makes a whole phrase.
fn Rule.head_start(self) -> Int { (@phrase_size - 1) * (match_gain - @ceiling) }

// Whatever ends a streak loses that again, so a whole detour has only one head start.
claim every rule: Rule {
  0 <= rule.ceiling <= match_gain
    and rule.head_start() <= rule.ceiling - misheard_gain
    and rule.head_start() <= gap_loss
}

// What the test reads. `phrases` are the book's, of the rule's size.
pub data Evidence { book: [WordId], heard: [WordId], rule: Rule, phrases: read Phrases }

const usual_stretch_size = 64

// Returns the draft's pairs that were shown to be pins. A thread takes `stretch_size` runs at once.
pub fn find(
  draft: Alignment,
  evidence: Evidence,
  stretch_size: Size = usual_stretch_size,
) -> List<Run> {
  require stretch_size > 0

  // A last, empty run gives the gap at the end something to come before.
  runs = draft.runs + [Run { start: draft.end(), size: 0 }]
  var stretches = parallel.filled_by(runs.size.ceil_div(stretch_size), k => {
    start = if k == 0 { Pair { book: 0, heard: 0 } } else { runs[k * stretch_size - 1].end() }
    measure(start, runs.chunk_up_to(k, stretch_size), evidence)
  })

  var peak = -gap_loss, trough = gap_loss
  for edit stretch in stretches {
    stretch.earlier_peak = peak
    peak = max(peak, stretch.tally.peak) - stretch.tally.lead
  }

  for i in reverse 0..stretches.size {
    edit stretch = stretches[i]
    stretch.later_trough = stretch.tally.lead + trough
    trough = min(stretch.later_trough, stretch.tally.trough)
  }

  parallel
    .filled_by(stretches.size, k => {
      stretches[k].pins(runs.chunk_up_to(k, stretch_size), evidence.rule.head_start())
    })
    .flatten()
}

// The draft's lead over the ceiling. A detour gains the most by leaving at a `peak` and coming back
// at a later `trough`. Both allow for the gap that it takes to leave or to come back, except where
// the draft has a gap itself.
data Tally { lead: Int = 0, peak: Int = -gap_loss, trough: Int = gap_loss }

// What a pair adds to the lead, and how far below its peak the lead was before that. A `shortfall`
// is cut off at `hopeless`, which no pair can make up for.
data Step { gain: i8, shortfall: i8 }

const hopeless = 4 * gap_loss

// Some runs of the draft. Leads count from its start, and `losses` are for the gaps before each
// run.
type Stretch {
  tally: Tally,
  steps: List<Step>,
  losses: List<Int>,
  earlier_peak: Int = 0,
  later_trough: Int = 0,
}

// Goes along some runs, from the end of the one before them.
fn measure(start: Pair, runs: [Run], evidence: Evidence) -> Stretch {
  (book, heard, rule) = (evidence.book, evidence.heard, evidence.rule)
  counts = evidence.phrases.counts(heard, start.heard, runs[runs.size - 1].end().heard)
  var steps = List.filled(runs.sum(run => run.size), Step { gain: 0, shortfall: 0 })
  var tally = Tally {}, losses = List<Int>(), at = start, done: Size = 0
  for run in runs {
    extra = counts[at.heard - start.heard..run.start.heard - start.heard]
    ceilings = extra.sum(count => if count > 0 { match_gain } else { rule.ceiling })
    loss = 2 * alignment.cost_of_gaps(at, run.start) + ceilings
    if loss > 0 { tally.add_gaps(loss) }
    losses.push(loss)

    tally.add_pairs(
      book[run.start.book..][..run.size],
      heard[run.start.heard..][..run.size],
      counts[run.start.heard - start.heard..][..run.size],
      rule,
      edit steps[done..][..run.size],
    )

    (at, done) = (run.end(), done + run.size)
  }

  Stretch { tally, steps, losses }
}

fn Tally.add_gaps(edit self, loss: Int) {
  @peak = max(@peak, @lead)
  @lead -= loss
  @trough = min(@trough, @lead)
}

simd fn Tally.add_pairs(
  edit self,
  book: [WordId],
  heard: [WordId],
  counts: [u8],
  rule: Rule,
  edit steps: [Step],
) {
  require book.size == steps.size, heard.size == steps.size, counts.size == steps.size

  Tally { lead: first_lead, peak: first_peak, trough: first_trough } = self
  var lead = first_lead, peak = first_peak, trough = first_trough, last_slip = -1
  for i, edit step in steps {
    is_match = book[i] == heard[i]
    last_slip = if is_match { last_slip } else { i }

    // A detour can't use the copy of the phrase that the draft does.
    is_elsewhere = Int(counts[i]) > Int(i - last_slip >= rule.phrase_size)
    earned = if is_match { match_gain } else { misheard_gain }
    gain = earned - if is_elsewhere { match_gain } else { rule.ceiling }
    step = Step { gain: i8(gain), shortfall: i8(min(peak - lead, hopeless)) }
    lead += gain
    (peak, trough) = (max(peak, lead - gap_loss), min(trough, lead + gap_loss))
  }

  self = Tally { lead, peak, trough }
}

// Goes back along the runs, and keeps the pairs that even the best detour around them loses by.
fn Stretch.pins(self, runs: [Run], head_start: Int) -> List<Run> {
  var pins = List<Run>(), lead = @tally.lead, trough = @later_trough, rest = @steps[..]
  for k, run in reverse runs {
    steps = rest[rest.size - run.size..]
    rest = rest[..rest.size - run.size]

    // The pairs from the current one up to `end` are all pins.
    var end = run.size
    for i, step in reverse steps {
      trough = min(trough, lead + gap_loss)
      lead -= step.gain
      if trough - max(lead + step.shortfall, @earlier_peak) > head_start { continue }
      if i + 1 < end {
        pins.push(Run { start: run.start.plus(i + 1), size: end - i - 1 })
      }

      end = i
    }

    if end > 0 { pins.push(Run { start: run.start, size: end }) }
    if @losses[k] > 0 { trough = min(trough, lead) }
    lead += @losses[k]
  }

  pins.reverse()
  pins
}
