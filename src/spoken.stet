// A text as it's spoken, with each word that has a spoken form replaced by that form's words.
import ./alignment { WordId }
import ./forms { Forms }
import ./packed { Packed }
import ./span { Spans, share }
import ./vocabulary { Key, Name, Vocabulary, max_key_size, not_in_book }
import ./wording { Speller, Spellings }
import ./words

// `firsts` has the place in `ids` of each written word's first spoken word, and then their count.
pub type Spoken { pub readonly written: [WordId], pub readonly ids: List<WordId>, firsts: Packed }
  claim @firsts.numbers.size == @written.size + 1 and are_firsts(@firsts.numbers, @ids.size)

// Each written word has at least one spoken word, and they're in order.
spec fn are_firsts(firsts: [Size], count: Int) -> Bool {
  firsts.size > 0
    and firsts[0] == 0
    and firsts[firsts.size - 1] == count
    and every j, later in firsts {
      every i in 0..j { firsts[i] < later }
    }
}

// The ids from `first` up to `end` are what a word is spoken as. The key of a word that has no id
// is read back from its letters, which is only tested.
spec fn is_spoken_at(
  ids: [WordId],
  first: Int,
  end: Int,
  id: WordId,
  forms: Forms,
  names: [Name],
) -> Bool {
  0 <= first <= end <= ids.size
    and if id == not_in_book {
      any key: Key { ids[first..end] == forms.spoken(id, key) }
    } else {
      id < names.size and ids[first..end] == forms.spoken(id, names[id].key)
    }
}

pub spec fn Spoken.follows(self, forms: Forms, names: [Name]) -> Bool {
  every word, id in @written {
    is_spoken_at(@ids, @place(word), @place(word + 1), id, forms, names)
  }
}

// The vocabulary has to have started from that of the forms.
pub fn Spoken.new(
  written: [WordId],
  spellings: Spellings,
  vocabulary: Vocabulary,
  forms: Forms,
) -> Spoken {
  from written
  proved require every id in written { id < vocabulary.names.size }
  claim result.written == written and result.follows(forms, vocabulary.names)

  var ids = List<WordId>(), firsts = Packed.new()
  ids.reserve(written.size)
  firsts.reserve(written.size + 1)
  firsts.push(0)
  for word, id in written {
    invariant firsts.numbers.size == word + 1 and are_firsts(firsts.numbers, ids.size)
    invariant every done in 0..word {
      is_spoken_at(
        ids,
        firsts.numbers[done],
        firsts.numbers[done + 1],
        written[done],
        forms,
        vocabulary.names,
      )
    }

    key = if id == not_in_book {
      key_of(Speller.new(written, spellings, vocabulary, word).join(1))
    } else {
      vocabulary.key(id)
    }

    if forms.of(id, key) is some(form) { ids.extend(form) } else { ids.push(id) }
    firsts.push(ids.size)
  }

  Spoken { written, ids, firsts }
}

// A heard word that has no id may still be a number, and only its letters were kept.
fn key_of(word: Str) -> Key {
  key = words.key_text(word)
  if key.size > max_key_size { Key.too_long() } else { Key.of(key) }
}

pub spec fn Spoken.place(self, word: Int) -> Int { @firsts.numbers.get(word) else 0 }

// Returns the place of a written word's first spoken word. Past the last word, it's their count.
pub fn Spoken.first(self, word: Size) -> Size {
  require word <= @written.size
  claim result == @place(word)

  @firsts.at(word)
}

// Returns that for each word from `first` to `end` inclusive, with one search and not one for each.
pub fn Spoken.places(self, first: Size, end: Size) -> List<Int> {
  require first <= end <= @written.size
  claim result.size == end - first + 1
  claim every i, place in result { place == @place(first + i) }

  @firsts.unpack(first, end + 1)
}

// Returns the written words that have the spoken ones from `start` up to `end`. An edge that's
// inside a word's form moves outward.
pub fn Spoken.written_around(self, start: Size, end: Size) -> (Size, Size) {
  require start <= end <= @ids.size
  claim result.0 <= result.1 <= @written.size
  claim @place(result.0) <= start and end <= @place(result.1)

  // Neither edge moves further than it has to.
  claim result.0 == @written.size or start < @place(result.0 + 1)
  claim result.1 == 0 or @place(result.1 - 1) < end

  (first, last) = (@word_at(start), @word_at(end))
  (first, last + Int(@first(last) < end))
}

// Returns the written word that has a spoken one. Past the last of those, it's past the last word.
fn Spoken.word_at(self, place: Size) -> Size {
  require place <= @ids.size
  claim result <= @written.size and @place(result) <= place
  claim result == @written.size or place < @place(result + 1)

  var low: Size = 0, high = @written.size
  while low < high {
    middle = (low + high + 1) / 2
    if @first(middle) <= place { low = middle } else { high = middle - 1 }
  }

  low
}

// Shares each written word's span equally among its spoken words.
pub fn Spoken.share(self, spans: Spans) -> Spans {
  require spans.size() == @written.size
  claim @are_shares(result, spans)

  var shares = Spans.new()
  shares.reserve(@ids.size)
  for word in 0..@written.size {
    invariant shares.size() == @place(word) and shares.end() == spans.time(2 * word - 1)

    (span, count) = (spans.at(word), @first(word + 1) - @first(word))
    for index in 0..count {
      invariant shares.size() == @place(word) + index
      invariant shares.end()
        == if index == 0 {
          spans.time(2 * word - 1)
        } else {
          share(span.start, span.end, index, count)
        }

      invariant @has_shares(word, @place(word) + index, shares, spans)

      shares.push(span.part(index, count))
    }
  }

  shares
}

pub spec fn Spoken.are_shares(self, shares: Spans, spans: Spans) -> Bool {
  shares.size() == @ids.size
    and shares.end() == spans.end()
    and every word in 0..@written.size { @has_shares(word, @place(word + 1), shares, spans) }
}

// A written word's spoken words have their shares of its span, as far as `until`.
spec fn Spoken.has_shares(self, word: Int, until: Int, shares: Spans, spans: Spans) -> Bool {
  (start, end) = (spans.time(2 * word), spans.time(2 * word + 1))
  (first, count) = (@place(word), @place(word + 1) - @place(word))
  until <= shares.size() and every place in first..until {
    shares.time(2 * place) == share(start, end, place - first, count)
      and shares.time(2 * place + 1) == share(start, end, place - first + 1, count)
  }
}
