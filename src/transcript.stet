// Reads a timed transcript, whose lines are START END WORD.
must only panic explicitly

import ./span { Millis, Span, in_order, max_millis }
import ./words

pub type Transcript { pub readonly words: List<Str>, pub readonly spans: List<Span> }
  claim @words.size == @spans.size and in_order(@spans)

pub table Problem | message: Str {
  missing_field   | "expected START END WORD"
  bad_time        | "a time must be a number of seconds, from 0 to 9 trillion"
  ends_early      | "the word ends before it starts"
  starts_early    | "the word starts before the one above it does"
}

pub data BadLine { line: Size, problem: Problem }

data Entry { span: Span, words: List<Str> }

pub fn parse(text: Str) -> Transcript {
  entries = parse_entries(text)
  var heard = List<Str>(), spans = List<Span>()
  for i, entry in entries {
    invariant spans.is_empty()
      or i == entries.size
      or spans[spans.size - 1].end <= entries[i].span.start

    // Recognizers let words overlap a little, but only one can be highlighted.
    var end = entry.span.end
    if entries.get(i + 1) is some(next) { end = min(end, next.span.start) }
    spans.append(Span { start: entry.span.start, end }.divide(entry.words.size))
    heard.extend(entry.words)
  }

  Transcript { words: heard, spans }
}

fn parse_entries(text: Str) -> List<Entry> {
  claim if succeeds {
    every i in 1..result.size { result[i - 1].span.start <= result[i].span.start }
  }

  var entries = List<Entry>()
  for index, line in text.trim_prefix("\u{feff}").lines() {
    if line.is_blank() { continue }
    entry = parse_entry(line) catch problem { fail BadLine { line: index + 1, problem } }
    if entry.words.is_empty() { continue }
    if entries.last() is some(last) and entry.span.start < last.span.start {
      fail BadLine { line: index + 1, problem: :starts_early }
    }

    entries.push(entry)
  }

  entries
}

fn parse_entry(line: Str) -> Entry {
  (start_field, after_start) = cut_field(line.trim())
  (end_field, said) = cut_field(after_start)
  (start, end) = (parse_time(start_field), parse_time(end_field))
  if end < start { fail Problem.ends_early }
  Entry { span: Span { start, end }, words: words.split(said).map(word => word.text) }
}

const blank = ascii_set(" \t")

fn cut_field(line: Str) -> (Str, Str) {
  end = line.find_in(blank) else fail Problem.missing_field
  (line[..end], line[end..].trim_start())
}

fn parse_time(field: Str) -> Millis {
  seconds = field.to_float() else fail Problem.bad_time
  if seconds < 0.0 { fail Problem.bad_time }
  (seconds * 1000.0).round().to_int(0, max_millis) else fail Problem.bad_time
}
