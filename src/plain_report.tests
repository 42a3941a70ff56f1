// A plain and slow way from the two texts to the report, for the fast one to be compared with. It
// fills the whole table, and holds the whole report.
import json { Json }
import ./alignment { Pair, WordId }
import ./models
import ./passages
import ./plain_input
import ./plain_spoken
import ./span { Millis, Span }
import ./walk { Tiling }

data TimedWord { text: Str, offset: Size, start_ms: Millis, end_ms: Millis, estimated: Bool }

TimedWord is Json

data TimedPassage {
  kind: passages.Kind,
  line: Size,
  first_word: Size,
  word_count: Size,
  start_ms: Millis,
  end_ms: Millis,
  book: Text,
  heard: Text,
}

TimedPassage is Json

pub data Timing { span: Span, is_estimated: Bool }

fn recording_end(spans: [Span]) -> Millis { spans.last()?.end else 0 }

pub fn time_words(pairs: [Pair], book: [WordId], heard: [WordId], spans: [Span]) -> List<Timing> {
  var timings = List<Timing>(), now: Millis = 0
  for pair in pairs {
    span = spans[pair.heard]
    timings.append(estimates(pair.book - timings.size, Span { start: now, end: span.start }))
    timings.push(Timing { span, is_estimated: book[pair.book] != heard[pair.heard] })
    now = span.end
  }

  timings + estimates(book.size - timings.size, Span { start: now, end: recording_end(spans) })
}

fn estimates(count: Size, pause: Span) -> List<Timing> {
  pause.divide(count).map(span => Timing { span, is_estimated: true })
}

// A spoken word, and which written word it's from.
data Said { key: Text, word: Size }

fn say_all(words: [Str], list: Str, with_numbers: Bool) -> List<Said> {
  var all = List<Said>()
  for word, text in words {
    for key in plain_spoken.say(text, list, with_numbers) { all.push(Said { key, word }) }
  }

  all
}

// Returns the first written word that isn't over by `start`, and the first that hasn't begun by
// `end`.
fn written_around(all: [Said], start: Size, end: Size) -> (Size, Size) {
  count = Set.of(all.map(said => said.word)).size
  (all.get(start)?.word else count, Set.of(all[..end].map(said => said.word)).size)
}

// What a run is given: the texts of its files, and its options. Every passage is listed.
pub data Inputs {
  book: Text,
  heard: Text,
  list: Text = "",
  with_numbers: Bool = false,
  min_highlight: Int = 0,
}

pub fn report(inputs: Inputs) -> Text {
  Inputs { list, with_numbers, min_highlight, .. } = inputs
  (book, narration) = (plain_input.split(inputs.book), plain_input.parse(inputs.heard))
  to_say = say_all(book.map(word => word.text), list, with_numbers)
  heard = say_all(narration.words, list, with_numbers)
  (book_ids, heard_ids) =
    plain_input.number(to_say.map(said => said.key[..]), heard.map(said => said.key[..]))
  var spans = List<Span>()
  for word, span in narration.spans {
    spans.append(span.divide(heard.count(said => said.word == word)))
  }

  aligned = walk.align_last(book_ids, heard_ids, Tiling { threads: 1 })
  pairs = models.pairs_of(aligned)
  timings = time_words(pairs, book_ids, heard_ids, spans)
  all_matches = pairs.filter(pair => to_say[pair.book].key == heard[pair.heard].key)
  var partly_matched = Set<Size>()
  for place, said in heard {
    if not all_matches.any(pair => pair.heard == place) { partly_matched.add(said.word) }
  }

  var timed_words = List.filled_by(book.size, i => {
    (first, end) = (to_say.count(said => said.word < i), to_say.count(said => said.word <= i))
    matches = all_matches.filter(pair => to_say[pair.book].word == i)
    TimedWord {
      text: book[i].text,
      offset: book[i].offset,
      start_ms: timings[first].span.start,
      end_ms: timings[end - 1].span.end,
      estimated: matches.size < end - first
        or matches[matches.size - 1].heard - matches[0].heard >= matches.size
        or matches.any(pair => partly_matched.has(heard[pair.heard].word)),
    }
  })

  // A short word stays lit, but not once a later word is, or the recording has stopped.
  for i in 0..book.size {
    (start, end) = (timed_words[i].start_ms, timed_words[i].end_ms)
    if end - start >= min_highlight { continue }
    stops = timed_words[i + 1..].map(later => later.start_ms) + [recording_end(narration.spans)]
    timed_words[i].end_ms =
      stops.first_where(stop => stop < start + min_highlight) else (start + min_highlight)
  }

  to_check = passages.find(aligned, book_ids, heard_ids, min_words: 1, first: 0, end: to_say.size)
    .map(passage => {
      (start, end) = (passage.start, passage.end)
      (first_word, end_word) = written_around(to_say, start.book, end.book)
      (first_heard, end_heard) = written_around(heard, start.heard, end.heard)
      TimedPassage {
        kind: passage.kind(book_ids, heard_ids),
        line: (book.get(first_word) else book.last())?.line else 1,
        first_word,
        word_count: end_word - first_word,
        start_ms: recording_end(spans[..start.heard]),
        end_ms: spans.get(end.heard)?.start else recording_end(spans),
        book: book[first_word..end_word].map(word => word.text).join(" "),
        heard: narration.words[first_heard..end_heard].join(" "),
      }
    })

  "\{\"score\":{aligned.score(book_ids, heard_ids)},\n\"words\":{listed(timed_words)},\n"
    + "\"passages\":{listed(to_check)}}\n"
}

fn listed<T: Json>(items: [T]) -> Text {
  "[" + items.map(item => "\n{json.encode(item)}").join(",") + "\n]"
}
