// Decides which of the book's words are marked as estimated. A word is marked for any of three
// reasons, and for no other:
// - It's unmatched: one of its spoken words was skipped or misheard.
// - It's broken: its spoken words weren't heard one straight after another. An example is "105"
//   heard as "one hundred and five".
// - It's partly matched: it's paired with a transcript word whose other spoken words don't all
//   match the book. An example is "20" heard as "25", where "five" has no match.
must only panic explicitly

import ./aligned_book { AlignedBook }
import ./alignment { Alignment, WordId, has_one_run, partner_of, run_of }
import ./spoken { Spoken }

// `word` is a word of the book as it's written.
pub spec fn is_estimated(word: Int, whole: AlignedBook) -> Bool {
  (first, end) = (whole.book_place(word), whole.book_place(word + 1))
  any place in first..end {
    partner = partner_of(place, whole.aligned)
    not whole.aligned.is_book_matched(place, whole.book_ids(), whole.heard_ids())
      or partner != partner_of(first, whole.aligned) + place - first
      or (whole.spoken is some(spoken)
        and is_partly_matched(partner, whole.aligned, spoken.to_say.ids, spoken.said))
  }
}

// Returns whether each of the book's words from `first` up to `end` is estimated.
pub fn mark(whole: AlignedBook, first: Size, end: Size) -> List<Bool> {
  require first <= end <= whole.book.ids.size
  claim result.size == end - first
  claim every i, is_marked in result { is_marked == is_estimated(first + i, whole) }

  (start, stop) = whole.spoken_range(first, end)
  unmatched = find_unmatched(whole.aligned, whole.book_ids(), whole.heard_ids(), start, stop)

  // It takes a spoken form for a word to be broken or partly matched.
  spoken = whole.spoken else return unmatched
  places = spoken.to_say.places(first, end)
  List.filled_by(end - first, i => {
    (from, to) = (places[i], places[i + 1])
    unmatched[from - start..to - start].has(true)
      or is_broken(whole.aligned, from, to)
      or spoken.partly_matched[from..to].has(true)
  })
}

// Returns whether each of the book's spoken words from `first` up to `end` was skipped or misheard.
pub fn find_unmatched(
  aligned: Alignment,
  book: [WordId],
  heard: [WordId],
  first: Size,
  end: Size,
) -> List<Bool> {
  require book.size == aligned.book_size,
    heard.size == aligned.heard_size,
    first <= end <= book.size
  claim result.size == end - first
  claim every i, flag in result { flag == not aligned.is_book_matched(first + i, book, heard) }

  var flags = List.filled(end - first, true)
  for index in aligned.runs.size - aligned.runs_from(first).size..aligned.runs.size {
    invariant flags.size == end - first and every i, flag in flags {
      flag
        == (first + i >= aligned.end_before(index).book
          or not aligned.is_book_matched(first + i, book, heard))
    }

    run = aligned.runs[index]
    prove every word in aligned.end_before(index).book..run.end().book {
      run_of(aligned, word, aligned.runs.size) == index
    } by {
      has_one_run(aligned, index, word)
    }

    if run.start.book >= end { break }
    from = max(first, run.start.book)
    (partner, count) = (run.start.heard + from - run.start.book, min(run.end().book, end) - from)
    compare(book[from..][..count], heard[partner..][..count], edit flags[from - first..][..count])
  }

  flags
}

// Sets each flag to whether the words in its place differ.
inline fn compare(book: [WordId], heard: [WordId], edit flags: [Bool]) {
  require book.size == flags.size, heard.size == flags.size
  claim every i, flag in flags { flag == (book[i] != heard[i]) }

  for i in 0..flags.size { flags[i] = book[i] != heard[i] }
}

// Returns true unless the book's spoken words from `first` up to `end` have partners in a row.
fn is_broken(aligned: Alignment, first: Size, end: Size) -> Bool {
  require first < end <= aligned.book_size
  claim result == any place in first..end {
    partner_of(place, aligned) != partner_of(first, aligned) + place - first
  }

  if end - first == 1 { return false }
  partner = aligned.partner(first)
  for place in first + 1..end {
    if aligned.partner(place) != partner + place - first { return true }
  }

  false
}

// The heard word at `place` is from a transcript word that has a spoken word with no match.
spec fn is_partly_matched(place: Int, aligned: Alignment, book: [WordId], said: Spoken) -> Bool {
  any word in 0..said.written.size {
    said.place(word) <= place < said.place(word + 1)
      and any part in said.place(word)..said.place(word + 1) {
        not aligned.is_heard_matched(part, book, said.ids)
      }
  }
}

// There's a flag for each of the book's spoken words. If the word has a match, the flag says
// whether it's partly matched.
pub spec fn are_partly_matched(
  flags: [Bool],
  aligned: Alignment,
  book: [WordId],
  said: Spoken,
) -> Bool {
  flags.size == book.size and every word, flag in flags {
    if aligned.is_book_matched(word, book, said.ids) {
      flag == is_partly_matched(partner_of(word, aligned), aligned, book, said)
    }
  }
}

// This is done once for the whole book, since a transcript word can reach across the report's
// parts. The flags go by the book's words, so that `mark` needn't search for each word's partner.
pub fn find_partly_matched(aligned: Alignment, book: [WordId], said: Spoken) -> List<Bool> {
  require book.size == aligned.book_size, said.ids.size == aligned.heard_size
  claim are_partly_matched(result, aligned, book, said)

  heard_flags = find_partly_matched_heard(aligned, book, said)
  var flags = List.filled(book.size, false)
  for index, run in aligned.runs {
    invariant flags.size == book.size and every word in 0..aligned.end_before(index).book {
      if aligned.is_book_matched(word, book, said.ids) {
        flags[word] == heard_flags.get(partner_of(word, aligned))
      }
    }

    prove every word in aligned.end_before(index).book..run.end().book {
      run_of(aligned, word, aligned.runs.size) == index
    } by {
      has_one_run(aligned, index, word)
    }

    flags[run.start.book..][..run.size].copy_from(heard_flags[run.start.heard..][..run.size])
  }

  flags
}

// Returns the same flags by the transcript's spoken words.
fn find_partly_matched_heard(aligned: Alignment, book: [WordId], said: Spoken) -> List<Bool> {
  require book.size == aligned.book_size, said.ids.size == aligned.heard_size
  claim result.size == said.ids.size
  claim every place, flag in result { flag == is_partly_matched(place, aligned, book, said) }

  var flags = find_unmatched_heard(aligned, book, said.ids), first: Size = 0
  for word in 0..said.written.size {
    invariant first == said.place(word) and flags.size == said.ids.size
    invariant every place in 0..first {
      flags[place] == is_partly_matched(place, aligned, book, said)
    }

    invariant every place in first..flags.size {
      flags[place] == not aligned.is_heard_matched(place, book, said.ids)
    }

    end = said.first(word + 1)
    if flags[first..end].has(true) { flags[first..end].fill(true) }
    first = end
  }

  flags
}

// Returns whether each of the transcript's spoken words is extra or misheard.
fn find_unmatched_heard(aligned: Alignment, book: [WordId], heard: [WordId]) -> List<Bool> {
  require book.size == aligned.book_size, heard.size == aligned.heard_size
  claim result.size == heard.size
  claim every word, flag in result { flag == not aligned.is_heard_matched(word, book, heard) }

  var flags = List.filled(heard.size, true)
  for run in aligned.runs {
    for k in 0..run.size {
      flags[run.start.heard + k] = book[run.start.book + k] != heard[run.start.heard + k]
    }
  }

  flags
}
