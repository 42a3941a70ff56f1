import random
import ./plain_spoken
import ./samples

// Returns the keys of a short word's form.
fn Forms.shown(self, word: Str) -> Text? {
  key = Key.of(words.key_text(word))
  form = try @of(@vocabulary.find(key), key)
  form.map(id => @vocabulary.key(id).low.le_bytes().utf8_lossy().replace("\u{0}", "")).join(" ")
}

fn form_of(list: Str, with_numbers: Bool, word: Str) -> Text? {
  parse(list, with_numbers).shown(word)
}

test form_of {
  "Mr. = mister", false, "MR"               => "mister"
  "Mr. = mister", false, "Mrs"              => none
  "\u{feff}\r\nGOODNIGHT=good-night\r\n", false, "goodnight" => "good night"
  "\u{feff}a = b\n \t\n\nc = d", false, "a" => "b"
  "[Mr] = <mister>", false, "mr"            => "mister"
  "", false, "21"                           => none
  "", true, "21"                            => "twenty one"
  "", true, "1,905"                         => "nineteen oh five"
  "", true, "２１"                          => "twenty one"
  "911 = nine one one", true, "911"         => "nine one one"
  "R2 = r 2", false, "r2"                   => "r 2"
  "Bond = 007", true, "bond"                => "007"
  "one = won", false, "one"                 => "won"
  "and = n", true, "and"                    => "n"
}

fn refusal(list: Str, with_numbers: Bool) -> (Size, Problem)? {
  _ = parse(list, with_numbers) catch bad { return (bad.line, bad.problem) }
  none
}

test refusal {
  "Mr mister", false                  => (1, :equals_signs)
  "a = b\n---", false                 => (2, :equals_signs)
  "a = b = c", false                  => (1, :equals_signs)
  "a = b\rc = d", false               => (1, :equals_signs)
  "& = and", false                    => (1, :left_side)
  "good-night = goodnight", false     => (1, :left_side)
  "a = ...", false                    => (1, :right_side)
  "St. = saint\n\nst = street", false => (3, :repeated)
  "a = b\nb = c", false               => (1, :chained)
  "b = c\na = b", false               => (2, :chained)
  "no = no no", false                 => (1, :chained)
  "Mr = mister\nR2 = r 2", true       => (2, :chained)
  "Oh = o", true                      => (1, :number_word)
  "thousand = k", true                => (1, :number_word)
}

test "a list is refused just if it has a bad line, and one of those is named" (
  seed: u64,
  with_numbers: Bool,
) {
  var rng = random.new(seed)
  list = samples.spoken_list(rng.below(5), edit rng)
  bad = plain_spoken.bad_lines(list, with_numbers)
  expect if refusal(list, with_numbers) is some((line, _)) { bad.has(line) } else { bad.is_empty() }
}

test "a good list is refused at any line that's given a # or a //, anywhere" (
  seed: u64,
  with_numbers: Bool,
) {
  var rng = random.new(seed)
  good = samples.good_spoken_list(with_numbers, edit rng).char_list()
  at = rng.below(good.size + 1)
  (before, after) = (text_of(good[..at]), text_of(good[at..]))
  expect refusal(before + each("#", "//") + after, with_numbers)?.0 == before.count("\n") + 1
}

fn text_of(chars: [Char]) -> Text { chars.map(char => "{char}").join("") }
