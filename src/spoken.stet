// A text as it's spoken, with each word that has a spoken form replaced by that form's words.
import ./alignment { WordId }
import ./forms { Forms }
import ./packed { Packed }
import ./span { Spans }
import ./vocabulary { Key, Vocabulary, max_key_size, not_in_book }
import ./wording { Speller, Spellings }
import ./words

// `firsts` has the place in `ids` of each written word's first spoken word, and then their count.
type Replaced { ids: List<WordId>, firsts: Packed }

// If there are no forms, nothing is replaced, and so nothing is copied.
pub type Spoken { pub readonly written: [WordId], replaced: Replaced? }

// The vocabulary has to have started from that of the forms.
pub fn Spoken.new(
  written: [WordId],
  spellings: Spellings,
  vocabulary: Vocabulary,
  forms: Forms,
) -> Spoken {
  from written

  if forms.is_empty() { return Spoken { written, replaced: none } }
  var ids = List<WordId>(), firsts = Packed.new()
  ids.reserve(written.size)
  firsts.reserve(written.size + 1)
  firsts.push(0)
  for word, id in written {
    key = if id == not_in_book {
      key_of(Speller.new(written, spellings, vocabulary, word).join(1))
    } else {
      vocabulary.key(id)
    }

    if forms.of(id, key) is some(form) { ids.extend(form) } else { ids.push(id) }
    firsts.push(ids.size)
  }

  Spoken { written, replaced: Replaced { ids, firsts } }
}

// A heard word that has no id may still be a number, and only its letters were kept.
fn key_of(word: Str) -> Key {
  key = words.key_text(word)
  if key.size > max_key_size { Key.too_long() } else { Key.of(key) }
}

pub fn Spoken.is_as_written(self) -> Bool { @replaced is none }

pub fn Spoken.ids(self) -> [WordId] {
  if @replaced is some(replaced) { replaced.ids } else { @written }
}

pub spec fn Spoken.place(self, word: Int) -> Int {
  if @replaced is some(replaced) { replaced.firsts.numbers.get(word) else 0 } else { word }
}

// Returns the place of a written word's first spoken word. Past the last word, it's their count.
pub fn Spoken.first(self, word: Size) -> Size {
  require word <= @written.size
  claim result == @place(word)

  if @replaced is some(replaced) { replaced.firsts.at(word) } else { word }
}

// Returns the written words that have the spoken ones from `start` up to `end`. An edge that's
// inside a word's form moves outward.
pub fn Spoken.written_around(self, start: Size, end: Size) -> (Size, Size) {
  require start <= end <= @ids().size

  (first, last) = (@word_at(start), @word_at(end))
  (first, last + Int(@first(last) < end))
}

// Returns the written word that has a spoken one. Past the last of those, it's past the last word.
fn Spoken.word_at(self, place: Size) -> Size {
  if @is_as_written() { return place }
  var low: Size = 0, high = @written.size
  while low < high {
    middle = (low + high + 1) / 2
    if @first(middle) <= place { low = middle } else { high = middle - 1 }
  }

  low
}

// Shares each written word's span equally among its spoken words.
pub fn Spoken.share(self, spans: Spans) -> Spans {
  require spans.size() == @written.size

  var shares = Spans.new()
  shares.reserve(@ids().size)
  for word in 0..@written.size {
    (span, count) = (spans.at(word), @first(word + 1) - @first(word))
    for index in 0..count { shares.push(span.part(index, count)) }
  }

  shares
}
