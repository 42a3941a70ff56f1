// A book and its narration, with their best alignment. The report is made from this.
import parallel
import ./aligner
import ./alignment { Alignment, Pair, WordId }
import ./book { Book }
import ./estimates
import ./forms { Forms }
import ./paths { Texts }
import ./span { Spans }
import ./spoken { Spoken }
import ./transcript { Transcript }
import ./walk { Tiling }

// The book and the transcript as they're spoken. `spans` has the times of the words of `said`.
// `partly_matched` has a flag for each word of `to_say`, which estimates.stet explains.
pub data SpokenTexts { to_say: Spoken, said: Spoken, spans: Spans, partly_matched: List<Bool> }

// It's the spoken texts that are aligned. If there are no spoken forms, `spoken` is none, and the
// texts as they're written serve instead, so that nothing is copied.
pub type AlignedBook {
  pub readonly book: read Book,
  pub readonly narration: read Transcript,
  pub readonly forms: read Forms,
  pub readonly spoken: SpokenTexts?,
  pub readonly aligned: Alignment,
  pub readonly score: Int,
}
  claim @book.is_numbered_from(@forms.vocabulary.names) and @narration.is_from(@book.vocabulary)
  claim (@spoken is none) == @forms.is_empty()
  claim if @spoken is some(SpokenTexts { to_say, said, spans, partly_matched }) {
    to_say.written == @book.ids
      and said.written == @narration.ids
      and to_say.follows(@forms, @book.vocabulary.names)
      and said.follows(@forms, @book.vocabulary.names)
      and said.are_shares(spans, @narration.spans)
      and estimates.are_partly_matched(partly_matched, @aligned, to_say.ids, said)
  }
  claim @aligned.book_size == @book_ids().size and @aligned.heard_size == @heard_ids().size
  // The alignment is a best one, and the score is its own.
  claim Texts { book: @book_ids(), heard: @heard_ids() }.is_best_alignment(@aligned)
  claim @score == Texts { book: @book_ids(), heard: @heard_ids() }.score_of(@aligned)
  // When the score allows a choice, the recording's last word goes to the earliest place.
  claim Texts { book: @book_ids(), heard: @heard_ids() }.ends_earliest(@aligned)

pub fn build(book: Book, narration: Transcript, forms: Forms, threads: Int) -> AlignedBook {
  require threads > 0
  proved require book.is_numbered_from(forms.vocabulary.names)
    and narration.is_from(book.vocabulary)

  if forms.is_empty() {
    aligned = aligner.align(book.ids, narration.ids, Tiling { threads })
    score = add_up(aligned, book.ids, narration.ids)
    return AlignedBook { book, narration, forms, spoken: none, aligned, score }
  }

  to_say = Spoken.new(book.ids, book.spellings, book.vocabulary, forms)
  said = Spoken.new(narration.ids, narration.spellings, book.vocabulary, forms)
  aligned = aligner.align(to_say.ids, said.ids, Tiling { threads })
  score = add_up(aligned, to_say.ids, said.ids)
  spans = said.share(narration.spans)
  partly_matched = estimates.find_partly_matched(aligned, to_say.ids, said)
  spoken = SpokenTexts { to_say, said, spans, partly_matched }
  AlignedBook { book, narration, forms, spoken, aligned, score }
}

const runs_per_job = 256

fn add_up(aligned: Alignment, book: [WordId], heard: [WordId]) -> Int {
  proved require aligned.book_size == book.size and aligned.heard_size == heard.size
  claim result == Texts { book, heard }.score_of(aligned)

  count = aligned.runs.size + 1
  scores = parallel.filled_by(count.ceil_div(runs_per_job), k => {
    aligned.score_between(k * runs_per_job, min((k + 1) * runs_per_job, count), book, heard)
  })

  var score = 0
  for k, more in scores {
    invariant score == aligned.score_before(min(k * runs_per_job, count), book, heard)

    score += more
  }

  score
}

// These return the words that were aligned, and the heard ones' times.
pub fn AlignedBook.book_ids(self) -> [WordId] {
  if @spoken is some(spoken) { spoken.to_say.ids } else { @book.ids }
}

pub fn AlignedBook.heard_ids(self) -> [WordId] {
  if @spoken is some(spoken) { spoken.said.ids } else { @narration.ids }
}

pub fn AlignedBook.spans(self) -> read Spans {
  if @spoken is some(spoken) { spoken.spans } else { @narration.spans }
}

// Where a written word's spoken words start among those. Past the last word, it's their count.
pub spec fn AlignedBook.book_place(self, word: Int) -> Int {
  if @spoken is some(spoken) { spoken.to_say.place(word) } else { word }
}

pub spec fn AlignedBook.heard_place(self, word: Int) -> Int {
  if @spoken is some(spoken) { spoken.said.place(word) } else { word }
}

// Returns where the spoken words start and end, of the book's words from `first` up to `end`.
pub fn AlignedBook.spoken_range(self, first: Size, end: Size) -> (Size, Size) {
  require first <= end <= @book.ids.size
  claim result.0 == @book_place(first) and result.1 == @book_place(end)

  spoken = @spoken else return (first, end)
  (spoken.to_say.first(first), spoken.to_say.first(end))
}

// Returns where the written words start and end that take in the spoken ones between two points.
pub fn AlignedBook.written_around(self, start: Pair, end: Pair) -> (Pair, Pair) {
  spoken = @spoken else return (start, end)
  book = spoken.to_say.written_around(start.book, end.book)
  heard = spoken.said.written_around(start.heard, end.heard)
  (Pair { book: book.0, heard: heard.0 }, Pair { book: book.1, heard: heard.1 })
}
