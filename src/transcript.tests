import random
import ./plain_input
import ./samples
import ./span { Span }

fn parse(text: Str) -> Transcript { samples.transcript_of(text, Vocabulary.new()) }

fn Transcript.all_spans(self) -> List<Span> { @spans.unpack(0, @spans.size()) }

fn shown(text: Str) -> Text {
  (parsed, vocabulary) = (parse(text), Vocabulary.new())
  spans = parsed.all_spans()
  List
    .filled_by(parsed.ids.size, i => {
      "{parsed.speller(vocabulary, i).join(1)} {spans[i].start}-{spans[i].end}"
    })
    .join(", ")
}

test shown {
  ""                                         => ""
  "0 0.5 The\n0.75 1 cat."                   => "The 0-500, cat 750-1000"
  "\u{feff}0\t1\ta\r\n\r\n  2   3   b  \r\n" => "a 0-1000, b 2000-3000"
  "0 1 a\r\r\n\r2 3 b\u{2028}\r"             => "a 0-1000, b 2000-3000"
  "1.2000000000000002 1.2996 a"              => "a 1200-1300"
  "0 1 ice-cream cone"                       => "ice 0-333, cream 333-666, cone 666-1000"
  "0 9 a\n1 2 b\n1 3 c"                      => "a 0-1000, b 1000-1000, c 1000-3000"
  "0 2 a\n1 1 ♪\n3 4 b"                      => "a 0-2000, b 3000-4000"
  "0 9e12 a"                                 => "a 0-9000000000000000"
}

fn heard_in(said: Str) -> Text {
  parsed = parse("0 1 {said}\n1 2 ]>")
  parsed.speller(Vocabulary.new(), 0).join(parsed.ids.size)
}

test heard_in {
  "<sil> [door slams]"   => ""
  "a<b>c[d]e"            => "a c e"
  "don<sil>'t 1,[x]000"  => "don t 1 000"
  "<a [b> c]"            => "c"
  "[a <b] c>"            => "c"
  "<a <b> c>"            => "c"
  "<a [b] c"             => "a c"
  "a> b] <c [d"          => "a b c d"
  "<unk>[UNK]a<Unk>"     => "unk UNK a Unk"
  "<unks> [ unk ] <unk]" => "unk"
  "<<unk> [<unk>]"       => ""
  "(music) \{noise}"     => "music noise"
}

test "a tag doesn't hide a line's odd end" {
  expect parse(each("0 1 <sil>\r1 2 a", "0 1 <a\r1 2 b>")) fails BadLine {
    line: 1,
    problem: :odd_line_end,
  }
}

test "a bad line is refused, with its number" {
  expect parse(each("cat", "0 cat", "0 1 ")) fails BadLine { line: 1, problem: :missing_field }
  expect parse("2 1 a") fails BadLine { line: 1, problem: :ends_early }
  expect parse("2 3 a\n\n1 4 b") fails BadLine { line: 3, problem: :starts_early }
}

test "a time must be a number of seconds" {
  time = each("x", "-1", "-0.0001", "nan", "inf", "1e13", "1e308", "0:01", "1,5")
  expect parse("0 {time} a") fails BadLine { line: 1, problem: :bad_time }
  expect parse("{time} 5 a") fails BadLine { line: 1, problem: :bad_time }
}

test "times that don't overlap are read exactly" (steps: List<(u16, u16)>) {
  var text = "", spans = List<Span>(), now = 0
  for (pause, length) in steps {
    (start, end) = (now + pause, now + pause + length)
    text.add("{start / 1000}.{(start % 1000).zero_pad(3)} {end}e-3 word\n")
    spans.push(Span { start, end })
    now = end
  }

  expect parse(text).all_spans() == spans
}

// These are all the characters that Unicode says must end a line.
table LineEnd | written: Str | is_usual: Bool {
  lf          | "\n"         | true
  cr_lf       | "\r\n"       | true
  cr          | "\r"         | false
  vertical    | "\u{b}"      | false
  form_feed   | "\u{c}"      | false
  next_line   | "\u{85}"     | false
  line        | "\u{2028}"   | false
  paragraph   | "\u{2029}"   | false
}

table Said | written: Str {
  word     | "cat"
  words    | "the cat "
  accented | "zoë"
  music    | "♪"
  nothing  | ""
}

test "however its lines end, no word gets the times of another line" (
  lines: List<(Said, LineEnd)>,
) {
  var text = "", with_lf = ""
  for i, (said, end) in lines {
    line = "{i}.25 {i}.75 {said.written}"
    text.add(line + end.written)
    with_lf.add(line + "\n")
  }

  words = shown(text) catch _ {
    expect lines.any(((said, end)) => said == :nothing or not end.is_usual)
    return
  }

  // A line with no text has no word to give times to.
  expect words == shown(with_lf.replace(" \n", " ♪\n"))
}

table Gap | written: Str {
  space   | " "
  tab     | "\t"
  both    | " \t "
}

table Field | written: Str {
  word      | "cat"
  two       | "ice-cream"
  number    | "0.5"
  music     | "♪"
  tag       | "<sil>"
}

type Hundredths = Int where 0 <= it <= 200

test "a number after a line's only word is a confidence if it's from 0 to 1, and else is speech" (
  fields: (Field?, Field?),
  number: Hundredths,
  gap: Gap,
  end: LineEnd,
  is_padded: Bool,
) {
  said = [fields.0, fields.1].filter_map(field => field?.written)
  last = "{number / 100}.{(number % 100).zero_pad(2)}"
  edge = if is_padded { gap.written } else { "" }
  line = edge
    + ["1.0", "2.0"].join(gap.written)
    + gap.written
    + said.map(field => field + gap.written).join("")
    + last
    + edge
    + end.written
  text = "0.0 1.0 a\n{line}\n" + "\n".repeat(each(0, 48))
  if said.size == 1 and number <= 100 {
    expect parse(text) fails BadLine { line: 2, problem: :confidence }
  } else {
    expect shown(text).contains(", {last} ")
  }
}

test "it reads or refuses what the plain version does, however it's cut" (
  seed: u64,
  chunk_size: u8,
) {
  var rng = random.new(seed)
  book_text = samples.book(20, edit rng)
  text = samples.transcript(rng.below(40), edit rng, bad_odds: 60)
  known = samples.book_of(book_text).vocabulary
  plain = plain_input.parse(text) catch bad {
    _ = samples.transcript_of(text, known, chunk_size) catch refusal {
      expect refusal == bad
      return
    }

    panic("a bad line was accepted")
  }

  parsed = samples.transcript_of(text, known, chunk_size)
  book_words = plain_input.split(book_text).map(word => word.text)
  expect parsed.ids == plain_input.number(book_words, plain.words).1
  expect parsed.all_spans() == plain.spans
  expect parsed.speller(known, 0).join(parsed.ids.size) == plain.words.join(" ")
}
