// Shows that every best alignment has certain pairs, which are called pins. No best alignment
// crosses a tile that's above and to the right of a pin, or below and to the left of one.
//
// Take any alignment as a draft, and one of its pairs. An alignment without that pair takes a
// detour: it leaves the draft somewhere before, and next shares a pair with it somewhere after. If
// every such detour scores less than the draft does over the same words, the pair is a pin.
//
// A detour can only match a long phrase if the book has that phrase somewhere else. Otherwise its
// matches come in short streaks, with a misheard word or a gap after each. That puts a ceiling on
// what each heard word can earn in a detour, and a fair reading beats it nearly everywhere. So the
// test is one pass along the draft, adding up its lead over the ceiling.
//
// Scores are doubled here, to keep the ceilings whole.
import parallel
import ./alignment { Alignment, Pair, WordId, gap_cost, match_score, misheard_score }
import ./phrases { PhraseSize, Phrases }

const match_gain = 2 * match_score
const misheard_gain = 2 * misheard_score
const gap_loss = 2 * gap_cost

// A heard word's ceiling is a match's gain if the phrase that ends with it is elsewhere in the
// book, and otherwise `ceiling`. Long phrases suit repetitive prose, and short ones a poor
// transcript.
pub table Rule | phrase_size: PhraseSize | ceiling: Int {
  usual        | 4                       | 5
  long         | 6                       | 6
  short        | 3                       | 4
}

// A streak of matches beats its words' ceilings by at most this, before it makes a whole phrase.
fn Rule.head_start(self) -> Int { (@phrase_size - 1) * (match_gain - @ceiling) }

// Whatever ends a streak loses that again, so a whole detour has only one head start.
claim every rule: Rule {
  0 <= rule.ceiling <= match_gain
    and rule.head_start() <= rule.ceiling - misheard_gain
    and rule.head_start() <= gap_loss
}

// The draft's lead over the ceiling, along one stretch of it. A detour gains the most by leaving at
// a `peak` and coming back at a later `trough`. Both allow for the gap that it takes to leave or to
// come back, except where the draft has a gap itself.
data Stretch { lead: Int = 0, peak: Int = -gap_loss, trough: Int = gap_loss }

inline fn Stretch.add_pair(edit self, gain: Int) {
  @lead += gain
  @peak = max(@peak, @lead - gap_loss)
  @trough = min(@trough, @lead + gap_loss)
}

fn Stretch.add_gaps(edit self, loss: Int) {
  @peak = max(@peak, @lead)
  @lead -= loss
  @trough = min(@trough, @lead)
}

// What the test reads. `phrases` are the book's, of the rule's size.
pub data Evidence { book: [WordId], heard: [WordId], rule: Rule, phrases: read Phrases }

const stretches_per_job = 256

// Says which of the `candidates` were shown to be pins. They have to be pairs of the draft, in
// order.
pub fn find(draft: Alignment, candidates: [Pair], evidence: Evidence) -> List<Bool> {
  ends = [Pair { book: 0, heard: 0 }].list() + candidates + [draft.end()]
  stretches = parallel
    .filled_by((candidates.size + 1).ceil_div(stretches_per_job), job => {
      measure(draft, ends[job * stretches_per_job..].first_items(stretches_per_job + 1), evidence)
    })
    .flatten()

  // Candidate i is where stretch i ends. Both of these are relative to the lead there.
  var peak = stretches[0].peak, trough = gap_loss
  var peaks = List<Int>(), is_pin = List.filled(candidates.size, false)
  for stretch in stretches[..candidates.size] {
    peak = max(peak, stretch.peak) - stretch.lead
    peaks.push(peak)
  }

  for i, stretch in reverse stretches[1..] {
    trough = min(trough + stretch.lead, stretch.trough)
    is_pin[i] = trough - peaks[i] > evidence.rule.head_start()
  }

  is_pin
}

// Measures the draft from each of `ends` to the next.
fn measure(draft: Alignment, ends: [Pair], evidence: Evidence) -> List<Stretch> {
  (book, heard, rule) = (evidence.book, evidence.heard, evidence.rule)
  first = ends[0].heard
  counts = evidence.phrases.counts(heard[..ends[ends.size - 1].heard], first)

  var stretches = List<Stretch>(), at = ends[0], streak = 0
  var runs = draft.runs_from(at.book)
  for end in ends[1..] {
    var stretch = Stretch {}
    while at != end {
      next = runs.first()?.start else end
      if at.book < next.book or at.heard < next.heard {
        extra = counts[at.heard - first..next.heard - first]
        ceilings = extra.sum(count => if count > 0 { match_gain } else { rule.ceiling })
        stretch.add_gaps(2 * alignment.cost_of_gaps(at, next) + ceilings)
        (at, streak) = (next, 0)
      } else {
        size = min(runs[0].end().book, end.book) - at.book
        (written, said) = (book[at.book..][..size], heard[at.heard..][..size])
        stretch.add_run(written, said, counts[at.heard - first..][..size], rule, edit streak)
        at = at.plus(size)
        if at == runs[0].end() { runs = runs[1..] }
      }
    }

    stretches.push(stretch)
  }

  stretches
}

// `streak` counts the matches in a row so far.
fn Stretch.add_run(
  edit self,
  book: [WordId],
  heard: [WordId],
  counts: [u8],
  rule: Rule,
  edit streak: Int,
) {
  require book.size == counts.size, heard.size == counts.size

  for i, count in counts {
    is_match = Int(book[i] == heard[i])
    streak = (streak + 1) * is_match

    // A detour can't use the copy of the phrase that the draft does.
    is_elsewhere = Int(Int(count) > Int(streak >= rule.phrase_size))
    gain = misheard_gain + is_match * (match_gain - misheard_gain)
    @add_pair(gain - rule.ceiling - is_elsewhere * (match_gain - rule.ceiling))
  }
}
