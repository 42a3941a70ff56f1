// Finds the transcript's words whose whole spoken form matches the book. With the book's "20" heard
// as "25", "twenty" is paired with a match but "five" isn't, so that word isn't one of them.
import ./alignment { Alignment, WordId, partner_of }
import ./spoken { Spoken }
import ./timing

// All of a transcript word's spoken form is paired with matching words.
spec fn is_whole(word: Int, aligned: Alignment, book: [WordId], said: Spoken) -> Bool {
  every part in said.place(word)..said.place(word + 1) { aligned.is_matched(part, book, said.ids) }
}

// The spoken word at `place` comes from such a word.
pub spec fn is_in_whole(place: Int, aligned: Alignment, book: [WordId], said: Spoken) -> Bool {
  every word in 0..said.written.size {
    if said.place(word) <= place < said.place(word + 1) { is_whole(word, aligned, book, said) }
  }
}

// There's a flag for each of the book's spoken words. If the word is paired with a match, the flag
// says whether its partner comes from such a word.
pub spec fn are_flags(flags: [Bool], aligned: Alignment, book: [WordId], said: Spoken) -> Bool {
  flags.size == book.size and every word, flag in flags {
    timing.is_estimated(word, aligned, book, said.ids)
      or flag == is_in_whole(partner_of(word, aligned), aligned, book, said)
  }
}

// The flags go by the book's words, so that the report needn't search for each word's partner.
pub fn flag_book(aligned: Alignment, book: [WordId], said: Spoken) -> List<Bool> {
  require book.size == aligned.book_size, said.ids.size == aligned.heard_size
  claim are_flags(result, aligned, book, said)

  heard_flags = flag_heard(aligned, book, said)
  var flags = List.filled(book.size, false)
  for index, run in aligned.runs {
    invariant flags.size == book.size and every word in 0..aligned.end_before(index).book {
      timing.is_estimated(word, aligned, book, said.ids)
        or flags[word] == heard_flags.get(partner_of(word, aligned))
    }

    prove every word in aligned.end_before(index).book..run.end().book {
      alignment.run_of(aligned, word, aligned.runs.size) == index
    } by {
      alignment.has_one_run(aligned, index, word)
    }

    flags[run.start.book..][..run.size].copy_from(heard_flags[run.start.heard..][..run.size])
  }

  flags
}

fn flag_heard(aligned: Alignment, book: [WordId], said: Spoken) -> List<Bool> {
  require book.size == aligned.book_size, said.ids.size == aligned.heard_size
  claim result.size == said.ids.size
  claim every place, flag in result { flag == is_in_whole(place, aligned, book, said) }

  var flags = matched(aligned, book, said.ids), first: Size = 0
  for word in 0..said.written.size {
    invariant first == said.place(word) and flags.size == said.ids.size
    invariant every place in 0..first { flags[place] == is_in_whole(place, aligned, book, said) }
    invariant every place in first..flags.size {
      flags[place] == aligned.is_matched(place, book, said.ids)
    }

    end = said.first(word + 1)
    if flags[first..end].has(false) { flags[first..end].fill(false) }
    first = end
  }

  flags
}

// Returns whether each heard word is paired with a book word that matches it.
fn matched(aligned: Alignment, book: [WordId], heard: [WordId]) -> List<Bool> {
  require book.size == aligned.book_size, heard.size == aligned.heard_size
  claim result.size == heard.size
  claim every word, flag in result { flag == aligned.is_matched(word, book, heard) }

  var flags = List.filled(heard.size, false)
  for run in aligned.runs {
    for k in 0..run.size {
      flags[run.start.heard + k] = book[run.start.book + k] == heard[run.start.heard + k]
    }
  }

  flags
}
