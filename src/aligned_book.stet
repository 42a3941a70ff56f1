// A book and its narration, with their best alignment. The report is made from this.
import parallel
import ./aligner
import ./alignment { Alignment, WordId }
import ./book { Book }
import ./forms { Forms }
import ./matches
import ./paths { Texts }
import ./span { Spans }
import ./spoken { Spoken }
import ./transcript { Transcript }
import ./walk { Tiling }

// It's the spoken texts that are aligned. `shares` has the spans of the spoken transcript's words,
// unless those are the words as written. `in_whole_match` then says which of the book's spoken
// words are paired with part of a transcript word that all matches.
pub type AlignedBook {
  pub readonly book: read Book,
  pub readonly narration: read Transcript,
  pub readonly forms: read Forms,
  pub readonly to_say: Spoken,
  pub readonly said: Spoken,
  pub readonly shares: Spans?,
  pub readonly aligned: Alignment,
  pub readonly in_whole_match: List<Bool>,
  pub readonly score: Int,
}
  claim @to_say.written == @book.ids and @said.written == @narration.ids
  claim @to_say.follows(@forms, @book.vocabulary.names)
    and @said.follows(@forms, @book.vocabulary.names)
  claim @forms.vocabulary.names.is_prefix_of(@book.vocabulary.names)
  claim if @shares is some(shares) {
    not @said.is_as_written() and @said.are_shares(shares, @narration.spans)
  } else {
    @said.is_as_written()
  }
  claim @aligned.book_size == @to_say.ids().size and @aligned.heard_size == @said.ids().size
  claim @said.is_as_written() or matches.are_flags(@in_whole_match, @aligned, @to_say.ids(), @said)
  // The alignment is a best one, and the score is its own.
  claim Texts { book: @to_say.ids(), heard: @said.ids() }.is_best_alignment(@aligned)
  claim @score == Texts { book: @to_say.ids(), heard: @said.ids() }.score_of(@aligned)
  // When the score allows a choice, the recording's last word goes to the earliest place.
  claim Texts { book: @to_say.ids(), heard: @said.ids() }.ends_earliest(@aligned)
  claim @book.is_numbered() and @narration.is_from(@book.vocabulary)

const runs_per_job = 256

pub fn build(book: Book, narration: Transcript, forms: Forms, threads: Int) -> AlignedBook {
  require threads > 0
  proved require book.is_numbered_from(forms.vocabulary.names)
    and narration.is_from(book.vocabulary)

  to_say = Spoken.new(book.ids, book.spellings, book.vocabulary, forms)
  said = Spoken.new(narration.ids, narration.spellings, book.vocabulary, forms)
  aligned = aligner.align(to_say.ids(), said.ids(), Tiling { threads })
  score = add_up(aligned, to_say.ids(), said.ids())
  shares = if said.is_as_written() { none } else { some(said.share(narration.spans)) }
  in_whole_match: List<Bool> = if said.is_as_written() {
    []
  } else {
    matches.flag_book(aligned, to_say.ids(), said)
  }

  AlignedBook { book, narration, forms, to_say, said, shares, aligned, in_whole_match, score }
}

fn add_up(aligned: Alignment, book: [WordId], heard: [WordId]) -> Int {
  proved require aligned.book_size == book.size and aligned.heard_size == heard.size
  claim result == Texts { book, heard }.score_of(aligned)

  count = aligned.runs.size + 1
  scores = parallel.filled_by(count.ceil_div(runs_per_job), k => {
    aligned.score_between(k * runs_per_job, min((k + 1) * runs_per_job, count), book, heard)
  })

  var score = 0
  for k, more in scores {
    invariant score == aligned.score_before(min(k * runs_per_job, count), book, heard)

    score += more
  }

  score
}

// Returns the spans of the spoken transcript's words.
pub fn AlignedBook.spans(self) -> read Spans {
  if @shares is some(shares) { shares } else { @narration.spans }
}
