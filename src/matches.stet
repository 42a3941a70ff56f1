// Finds the transcript's words whose whole spoken form matches the book. With the book's "20" heard
// as "25", "twenty" is paired with a match but "five" isn't, so that word isn't one of them.
import ./alignment { Alignment, WordId }
import ./spoken { Spoken }

// All of a transcript word's spoken form is paired with matching words.
spec fn is_whole(word: Int, aligned: Alignment, book: [WordId], said: Spoken) -> Bool {
  every part in said.place(word)..said.place(word + 1) {
    aligned.is_matched(part, book, said.ids())
  }
}

// The spoken word at `place` comes from such a word.
pub spec fn is_in_whole(place: Int, aligned: Alignment, book: [WordId], said: Spoken) -> Bool {
  every word in 0..said.written.size {
    if said.place(word) <= place < said.place(word + 1) { is_whole(word, aligned, book, said) }
  }
}

pub spec fn are_in_whole(flags: [Bool], aligned: Alignment, book: [WordId], said: Spoken) -> Bool {
  flags.size == said.ids().size
    and every place, flag in flags { flag == is_in_whole(place, aligned, book, said) }
}

// Returns whether each of the transcript's spoken words does.
pub fn in_whole(aligned: Alignment, book: [WordId], said: Spoken) -> List<Bool> {
  require book.size == aligned.book_size, said.ids().size == aligned.heard_size
  claim are_in_whole(result, aligned, book, said)

  var flags = matched(aligned, book, said.ids()), first: Size = 0
  for word in 0..said.written.size {
    invariant first == said.place(word) and flags.size == said.ids().size
    invariant every place in 0..first { flags[place] == is_in_whole(place, aligned, book, said) }
    invariant every place in first..flags.size {
      flags[place] == aligned.is_matched(place, book, said.ids())
    }

    end = said.first(word + 1)
    prove flags[first..end].has(false) == not is_whole(word, aligned, book, said)
    prove every place in first..end {
      is_in_whole(place, aligned, book, said) == is_whole(word, aligned, book, said)
    }

    if flags[first..end].has(false) { flags[first..end].fill(false) }
    first = end
  }

  flags
}

// Returns whether each heard word is paired with a book word that matches it.
fn matched(aligned: Alignment, book: [WordId], heard: [WordId]) -> List<Bool> {
  require book.size == aligned.book_size, heard.size == aligned.heard_size
  claim result.size == heard.size
  claim every word, flag in result { flag == aligned.is_matched(word, book, heard) }

  var flags = List.filled(heard.size, false)
  for run in aligned.runs {
    for k in 0..run.size {
      flags[run.start.heard + k] = book[run.start.book + k] == heard[run.start.heard + k]
    }
  }

  flags
}
